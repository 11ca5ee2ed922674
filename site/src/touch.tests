// These play with one finger, in the smallest windows.
import test_tabs { BrowserTab, becomes_true, css, role, wait }
import ./helpers {
  advice, await_landing, await_offer, brush_save, dock_top, hold_key, meters_apart, on_shore,
  open_game, progress, scene, schooled_save,
}
import ./pixels { expect_heads_below_panel, find_feet, gold, pixel_at }
import ./rules/bond { Bond }
import ./rules/habits { Habits }
import ./rules/vector { Vector, xy }

with test_tabs

// Someone with one finger, who goes by the advice and by what's drawn between the panels. The
// nearer of the two stands on `feet_row`.
data Toucher { tab: BrowserTab, width: F64, feet_row: F64, is_touching: Bool = false }

fn Toucher.touch(edit self, x: F64, y: F64) {
  if @is_touching { return @tab.finger_move(css("#stage"), x, y) }
  expect y < dock_top(@tab)
  @tab.finger_down(css("#stage"), x, y)
  @is_touching = true
}

fn Toucher.lift(edit self) {
  if @is_touching { @tab.finger_up() }
  @is_touching = false
}

fn Toucher.edge(self, is_left: Bool) -> F64 {
  if is_left { 4.0 } else { @width - 4.0 }
}

// The outermost pixel of the next mark or its arrow, on the side where the page says that it lies.
fn Toucher.find_mark(self) -> Vector {
  is_left = scene(@tab).ends_with("left.")
  bottom = dock_top(@tab).to_int_clamped()
  for inset in 8..@width.to_int_clamped() by 12 {
    x = if is_left { inset } else { @width.to_int_clamped() - inset }
    for y in reverse max(100, bottom - 120)..bottom by 3 {
      if pixel_at(@tab, x, y) == gold { return xy(F64(x), F64(y)) }
    }
  }

  panic("Neither the mark nor its arrow is in sight.")
}

fn Toucher.obey(edit self, words: Str) {
  is_mark_left = scene(@tab).ends_with("left.")
  is_kelpie_left = scene(@tab).contains("to your left,")
  if words.starts_with("Hold out the brush") {
    @lift()
    @tab.tap("Brush")
  } else if words.starts_with("Keep brushing") {
    @lift()
  } else if words.starts_with("Come closer") {
    @touch(@edge(is_kelpie_left), @feet_row)
  } else if words.starts_with("It tosses") {
    @touch(@edge(not is_kelpie_left), @feet_row)
  } else if words.starts_with("Lead it") {
    if meters_apart(@tab) > 3 { @lift() } else { @touch(@edge(words.contains("left")), @feet_row) }
  } else if is_mark_left == is_kelpie_left {
    expect words.contains("landward")
    @touch(if is_kelpie_left { 0.4 * @width } else { 0.6 * @width }, @feet_row + 25.0)
  } else {
    mark = @find_mark()
    @touch(mark.x, mark.y)
  }
}

// The kelpie is ashore, and nobody has moved.
fn pass_by_touch(tab: BrowserTab, trial: Str, shape: Str) {
  window = tab.bounding_box(css("#stage"))
  var player = Toucher { tab, width: window.width, feet_row: find_feet(tab).y }
  player.touch(player.edge(false), player.feet_row)
  expect becomes_true(10s, () => meters_apart(tab) <= 3)
  player.lift()
  tab.tap("Trial")

  // A tap that came at once, and in the same place, would be taken for a double one.
  wait(500ms)
  tab.tap("Start {trial}")

  var glances = 0, last_words = ""
  loop {
    wait(500ms)
    if not scene(tab).contains("next mark") { break }
    timer = tab.bounding_box(role(:timer))
    expect timer.x + timer.width <= player.width and timer.y + timer.height <= window.height
    expect not tab.overflows_horizontally(css(".dock"))
    words = advice(tab)
    if words != last_words or glances % 8 == 0 {
      expect_heads_below_panel(tab)
      if trial != "Groom" or words.starts_with("It tosses") { _ = player.find_mark() }
    }

    player.obey(words)
    last_words = words
    glances += 1
  }

  expect scene(tab) == "The kelpie has become {shape}." and progress(tab)[0] == "65"
  expect_heads_below_panel(tab)
}

const smallest_windows = [(320, 320), (640, 320)]

test "in the smallest windows, an evening is begun by touch" {
  tab = open_game(window: each(smallest_windows))
  tab.tap("Go down to the shore")
  await_landing(tab)
}

test "in the smallest windows, Lead is started and passed by touch, with its line or an arrow in sight" {
  set_time_limit(5m)
  tab = on_shore(save: schooled_save, window: each(smallest_windows))
  pass_by_touch(tab, "Lead", "an otter")
}

test "in the smallest windows, Stay is started and passed by touch, with its next mark in sight" {
  set_time_limit(5m)
  tab = on_shore(save: schooled_save, window: each(smallest_windows))
  pass_by_touch(tab, "Stay", "a heron")
}

test "in the smallest windows, Groom is started and passed by touch, with each toss in sight" {
  set_time_limit(5m)
  tab = on_shore(save: schooled_save, window: each(smallest_windows))
  pass_by_touch(tab, "Groom", "a seal")
}

test "on a narrow phone, Stay is passed by presses on the beach, with its next mark in sight" {
  set_time_limit(5m)
  tab = on_shore(save: brush_save, window: (320, 568), has_touch_screen: true)
  pass_by_touch(tab, "Stay", "a heron")
}

test "on a short phone, a press on the beach takes a cornered player round the kelpie" {
  set_time_limit(3m)
  habits = Habits { approach: 100, stand: 100, graze: 0, shy: 0, rear: 0 }
  save = Bond { evenings: 3, trust: 60, habits }
  tab = on_shore(save: save, window: (375, 553), has_touch_screen: true)
  hold_key(tab, "left", 6s)
  await_offer(tab)
  tab.tap("Not this time")
  wait(500ms)
  tab.tap("Carry on")
  expect becomes_true(20s, () => advice(tab).contains("Go round the kelpie"))

  // The loch side is too narrow to pass.
  tab.finger_down(css("#stage"), 365.0, dock_top(tab) - 4.0)
  expect becomes_true(8s, () => scene(tab).contains("to your left"))
}
