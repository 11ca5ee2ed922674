// These read the canvas back, since the player goes by what's drawn.
import test_tabs { BrowserTab, TestColor, becomes_true, css, wait }
import ./helpers { advice, await_offer, go_to_shore, open_game, press_on_it, signs_shown }

with test_tabs

const green = TestColor { r: 127, g: 224, b: 192, a: 255 }
const red = TestColor { r: 255, g: 149, b: 130, a: 255 }

fn color_at(tab: BrowserTab, x: Int, y: Int) -> TestColor {
  tab.color_at(css("#stage"), F64(x), F64(y))
}

// Looks along the row of pixels under the kelpie's feet.
fn tag_colors(tab: BrowserTab) -> List<TestColor> {
  row = List.filled_by(8, step => color_at(tab, 400 + 30 * step, 415))
  [green, red].filter(color => row.has(color))
}

test "the tag lights up green for a lesson and red for a vice, once the pressure is held" {
  tab = open_game()
  go_to_shore(tab)
  expect tag_colors(tab) == []
  press_on_it(tab)
  expect becomes_true(10s, () => advice(tab).starts_with("Now!"))
  expect tag_colors(tab) == [green]
  expect becomes_true(10s, () => advice(tab).starts_with("Hold steady."))
  expect tag_colors(tab) == [red]
}

fn is_coat(color: TestColor) -> Bool { color.r > 120 and color.g > 150 and color.b > 170 }

fn is_weed(color: TestColor) -> Bool { color.g > color.r + 50 and color.g > color.b }

// This looks at every frame, since `becomes_true` can miss something so quick.
fn comes_and_goes(is_there: fn() -> Bool) -> Bool {
  var sightings = 0
  for _ in 0..24 {
    wait(50ms)
    if is_there() { sightings += 1 }
  }

  0 < sightings < 24
}

test "an offer's warnings are there to be seen" {
  set_time_limit(2m)
  tab = open_game()
  go_to_shore(tab)
  await_offer(tab)
  tab.resize(1280, 720)
  tab.set_frame_rate(20)
  wait(500ms)
  expect signs_shown(tab) == ["Ears flicking", "Tail lashing", "Coiled to spring"]

  // Standing square, its rump would fill the first of these pixels and not the second.
  expect not is_coat(color_at(tab, 815, 295)) and is_coat(color_at(tab, 895, 370))
  expect comes_and_goes(() => is_coat(color_at(tab, 612, 217)))

  // A loose tail never swings up here, behind it.
  expect comes_and_goes(
    () => List.filled_by(6, step => color_at(tab, 1005, 270 + 10 * step)).any(is_weed)
  )
}
