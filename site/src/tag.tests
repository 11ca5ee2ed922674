// These look on the canvas for the tag under the kelpie, which says when to ease off.
import test_tabs { BoundingBox, BrowserTab, TestColor, becomes_true, css, wait }
import ./helpers { advice, on_shore, press_on_it }
import ./pixels { green, pixel_at, red }
import ./rules/bond { Bond }
import ./rules/habits { Habits }

with test_tabs

// Looks along the row of pixels under the kelpie's feet.
fn tag_colors(tab: BrowserTab) -> List<TestColor> {
  row = List.filled_by(8, step => pixel_at(tab, 400 + 30 * step, 415))
  [green, red].filter(color => row.has(color))
}

test "the tag lights up green for a lesson and red for a vice, once the pressure is held" {
  tab = on_shore()
  expect tag_colors(tab) == []
  press_on_it(tab)
  expect becomes_true(10s, () => advice(tab).starts_with("Now!"))
  expect tag_colors(tab) == [green]
  expect becomes_true(10s, () => advice(tab).starts_with("Hold steady."))
  expect tag_colors(tab) == [red]
}

// Holds the pressure on a kelpie that won't bolt or shy, and that has earned the brush's button.
fn with_tag_lit(window: (Int, Int)) -> BrowserTab {
  tab = on_shore(save: Bond { trust: 70, habits: Habits { stand: 80, shy: 0 } }, window: window)
  press_on_it(tab)
  expect becomes_true(10s, () => advice(tab).starts_with("Now!"))
  tab
}

// Whether the tag's color is anywhere in a box of the canvas.
fn is_tag_in(tab: BrowserTab, box: BoundingBox) -> Bool {
  for down in 1..box.height.to_int_clamped() by 11 {
    for across in 1..box.width.to_int_clamped() by 50 {
      color = tab.color_at(css("#stage"), box.x + F64(across), box.y + F64(down))
      if color == green or color == red { return true }
    }
  }

  false
}

test "on a small phone, the controls don't hide the tag" {
  tab = with_tag_lit((320, 480))
  expect not is_tag_in(tab, tab.bounding_box(css(".dock")))
}

test "in a window of any shape, the lit tag is between the panels and behind neither" {
  set_time_limit(2m)
  tab = with_tag_lit((800, 600))
  for (width, height) in [(320, 320), (320, 568), (280, 653), (390, 700), (568, 260), (640, 320)] {
    tab.resize(width, height)
    wait(250ms)
    (above, below) = (tab.bounding_box(css(".progress")), tab.bounding_box(css(".dock")))
    top = above.y + above.height
    expect is_tag_in(tab, BoundingBox { x: 0.0, y: top, width: F64(width), height: below.y - top })
    expect not is_tag_in(tab, above) and not is_tag_in(tab, below)
  }
}
