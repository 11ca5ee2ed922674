// These read the canvas back, since the player goes by what's drawn.
import test_tabs { BoundingBox, BrowserTab, TestColor, becomes_true, css, role, wait }
import ./art/camera { Camera }
import ./helpers {
  advice, all_passed, await_landing, await_offer, brush_save, dock_top, go_to_shore, hold_key,
  is_warning, meters_apart, on_shore, open_game, pass_groom, press_on_it, progress, scene,
  schooled_save, signs_shown, start_trial, walk_up,
}
import ./onlooker { Onlooker, find_feet, is_bonnet, is_coat, is_weed }
import ./rules/bond { Bond }
import ./rules/evening { Evening }
import ./rules/habits { Habits }
import ./rules/offer { Offer }
import ./rules/signs { Sign }
import ./rules/vector { Vector, xy }

with test_tabs

const green = TestColor { r: 127, g: 224, b: 192, a: 255 }
const red = TestColor { r: 255, g: 149, b: 130, a: 255 }

fn color_at(tab: BrowserTab, x: Int, y: Int) -> TestColor {
  tab.color_at(css("#stage"), F64(x), F64(y))
}

// Looks along the row of pixels under the kelpie's feet.
fn tag_colors(tab: BrowserTab) -> List<TestColor> {
  row = List.filled_by(8, step => color_at(tab, 400 + 30 * step, 415))
  [green, red].filter(color => row.has(color))
}

test "the tag lights up green for a lesson and red for a vice, once the pressure is held" {
  tab = on_shore()
  expect tag_colors(tab) == []
  press_on_it(tab)
  expect becomes_true(10s, () => advice(tab).starts_with("Now!"))
  expect tag_colors(tab) == [green]
  expect becomes_true(10s, () => advice(tab).starts_with("Hold steady."))
  expect tag_colors(tab) == [red]
}

// Holds the pressure on a kelpie that won't bolt or shy, and that has earned the brush's button.
fn with_tag_lit(window: (Int, Int)) -> BrowserTab {
  tab = on_shore(save: Bond { trust: 70, habits: Habits { stand: 80, shy: 0 } }, window: window)
  press_on_it(tab)
  expect becomes_true(10s, () => advice(tab).starts_with("Now!"))
  tab
}

// Whether the tag's color is anywhere in a box of the canvas.
fn is_tag_in(tab: BrowserTab, box: BoundingBox) -> Bool {
  for down in 1..box.height.to_int_clamped() by 11 {
    for across in 1..box.width.to_int_clamped() by 50 {
      color = tab.color_at(css("#stage"), box.x + F64(across), box.y + F64(down))
      if color == green or color == red { return true }
    }
  }

  false
}

test "on a small phone, the controls don't hide the tag" {
  tab = with_tag_lit((320, 480))
  expect not is_tag_in(tab, tab.bounding_box(css(".dock")))
}

test "in a window of any shape, the lit tag is between the panels and behind neither" {
  set_time_limit(2m)
  tab = with_tag_lit((800, 600))
  for (width, height) in [(320, 320), (320, 568), (280, 653), (390, 700), (568, 260), (640, 320)] {
    tab.resize(width, height)
    wait(250ms)
    (above, below) = (tab.bounding_box(css(".progress")), tab.bounding_box(css(".dock")))
    top = above.y + above.height
    expect is_tag_in(tab, BoundingBox { x: 0.0, y: top, width: F64(width), height: below.y - top })
    expect not is_tag_in(tab, above) and not is_tag_in(tab, below)
  }
}

// Its coat is palest at the head, and paler there than anything in the scenery.
fn is_pale(color: TestColor) -> Bool { color.r > 215 and color.g > 232 and color.b > 230 }

// Whether the canvas has such a color in the rows from `top` to `bottom`, left of `right`.
fn is_drawn(
  tab: BrowserTab,
  top: F64,
  bottom: F64,
  right: F64,
  is_it: fn(TestColor) -> Bool,
) -> Bool {
  for y in reverse top.to_int_clamped()..bottom.to_int_clamped() by 3 {
    for x in 0..right.to_int_clamped() by 7 {
      if is_it(color_at(tab, x, y)) { return true }
    }
  }

  false
}

fn expect_heads_below_panel(tab: BrowserTab) {
  panel = tab.bounding_box(css(".progress"))
  (right, bottom) = (panel.x + panel.width, panel.y + panel.height)
  expect not is_drawn(tab, 0.0, bottom, right, color => is_bonnet(color) or is_pale(color))
}

test "in a short window, the progress panel hides neither head, and gives the trust and the light" {
  set_time_limit(2m)
  width = each(640, 320)
  tab = on_shore(window: (width, 320))
  tab.key_down("right")
  wait(2s)
  expect_heads_below_panel(tab)
  expect is_drawn(tab, 0.0, 130.0, F64(width), is_bonnet)
  expect is_drawn(tab, 0.0, 130.0, F64(width), is_pale)
  expect progress(tab)[0] == "0" and tab.has_text(css(".progress header"), "s of light")
}

test "from the front or the back of the beach, no head is behind the panel, however tall it grows" {
  set_time_limit(5m)
  key = each("up", "down")
  tab = open_game(save: Bond { trust: 100, has_crossed: true, habits: Habits { rear: 0 } })
  tab.set_storage_full(true)
  go_to_shore(tab)
  hold_key(tab, key, 1500ms)
  for (width, height) in [(320, 320), (640, 320), (844, 390), (480, 450), (700, 510), (1024, 560)] {
    tab.resize(width, height)
    wait(250ms)
    expect_heads_below_panel(tab)
  }

  tab.resize(320, 320)
  tab.click("Lessons and goal")
  wait(250ms)
  expect_heads_below_panel(tab)
}

// This looks at every frame, since `becomes_true` can miss something so quick.
fn comes_and_goes(is_there: fn() -> Bool) -> Bool {
  var sightings = 0
  for _ in 0..24 {
    wait(50ms)
    if is_there() { sightings += 1 }
  }

  0 < sightings < 24
}

test "an offer's warnings are there to be seen" {
  set_time_limit(2m)
  tab = on_shore()
  await_offer(tab)
  tab.resize(1280, 720)
  tab.set_frame_rate(20)
  wait(500ms)
  expect signs_shown(tab) == ["Ears flicking", "Tail lashing", "Coiled to spring"]

  // Standing square, its rump would fill the first of these pixels and not the second.
  expect not is_coat(color_at(tab, 815, 295)) and is_coat(color_at(tab, 895, 370))
  expect comes_and_goes(() => is_coat(color_at(tab, 612, 217)))

  // A loose tail never swings up here, behind it.
  expect comes_and_goes(
    () => List.filled_by(6, step => color_at(tab, 1005, 270 + 10 * step)).any(is_weed)
  )
}

// Where the two of them stand for an offer, if the player is at one end of the beach.
fn offer_at_end(facing: F64) -> Evening {
  var evening = Evening.begin(Bond {}, 1)
  evening.phase = :offering(Offer.decide(0, :impish, 0, edit evening.rng))
  evening.player.position = xy(11.0 * facing, 2.0)
  evening.kelpie.position = xy(8.2 * facing, 2.0)
  evening.kelpie.facing = facing
  evening
}

fn stride_to_end(tab: BrowserTab, key: Str) {
  tab.press("3")
  hold_key(tab, key, 6s)
}

// If there's an evening to begin, this begins it, and strides off by holding `key`.
fn begins_evening(tab: BrowserTab, key: Str) -> Bool {
  for start in ["Go down to the shore", "Come back tomorrow"] {
    if not tab.is_visible(start) { continue }
    tab.click(start)
    stride_to_end(tab, key)
    return true
  }

  false
}

fn can_answer(tab: BrowserTab) -> Bool { tab.is_visible("Climb on") and tab.is_enabled("Climb on") }

// Waits for the next offer, through as many evenings as that takes.
fn await_offer_at_end(tab: BrowserTab, key: Str) {
  tab.resize(320, 320)
  tab.set_frame_rate(4)
  while not can_answer(tab) {
    _ = begins_evening(tab, key)
    wait(1s)
  }
}

// The width, the height and the pixel ratio.
const windows = [(320, 320, 2.0), (640, 320, 1.0), (320, 480, 1.5), (960, 540, 1.0)]

// A gentle kelpie offers most often.
const gentle_save = Bond {
  trust: 100,
  habits: Habits { approach: 80, stand: 80, accept_brush: 80 },
  best_times: all_passed,
}

// Refuses the offer that's showing. If it has an unseen sign, all three are first read from the
// picture, in each of the windows.
fn read_and_refuse(tab: BrowserTab, facing: F64, edit unseen: List<Text>) {
  shown = signs_shown(tab)
  if shown.any(title => unseen.has(title)) {
    // The camera is given time to come to rest.
    wait(2s)
    tab.set_frame_rate(onlooker.frames_a_second)
    for (width, height, pixel_ratio) in windows {
      tab.resize(width, height, pixel_ratio: pixel_ratio)
      wait(250ms)
      expect Onlooker(tab, offer_at_end(facing)).signs().map(sign => "{sign.title}") == shown
    }
  }

  unseen.retain(title => not shown.has(title))
  tab.press("n")
  is_trick = shown.count(title => is_warning(title)) >= 2
  expect tab.is_visible(if is_trick { "You saw through it" } else { "It meant it" })
  tab.click("Carry on")
}

fn titles(is_wanted: fn(Sign) -> Bool) -> List<Text> {
  Sign.all.filter(sign => is_wanted(sign)).map(sign => "{sign.title}")
}

// Refuses offers until every sign but the plait has been read.
fn read_every_sign(key: Str, facing: F64) {
  tab = open_game(save: gentle_save)
  var unseen = titles(sign => sign != :tail_plaited)
  while not unseen.is_empty() {
    await_offer_at_end(tab, key)
    read_and_refuse(tab, facing, edit unseen)
  }
}

test "an unplaited kelpie's twelve signs are in plain sight when it faces left" {
  set_time_limit(10m)
  read_every_sign("left", -1.0)
}

test "an unplaited kelpie's twelve signs are in plain sight when it faces right" {
  set_time_limit(10m)
  read_every_sign("right", 1.0)
}

// Grooms it each evening, and refuses offers until the plait has been read beside every sign of the
// ears and the weight.
fn read_plaited_signs(key: Str, facing: F64) {
  tab = open_game(save: gentle_save)
  var unseen = titles(sign => sign.part != :tail)
  while not unseen.is_empty() {
    tab.resize(320, 320)
    tab.set_frame_rate(4)
    if begins_evening(tab, key) {
      tab.press("2")
      await_landing(tab)
      pass_groom(tab)

      // The offer that waited for the trial comes before there's time to get back to the end.
      await_offer(tab)
      tab.press("n")
      tab.click("Carry on")
      stride_to_end(tab, key)
    }

    if can_answer(tab) {
      expect signs_shown(tab)[1] == "Tail plaited"
      read_and_refuse(tab, facing, edit unseen)
    }

    wait(1s)
  }
}

test "a plait is in plain sight when it faces left, and hides no other sign" {
  set_time_limit(10m)
  read_plaited_signs("left", -1.0)
}

test "a plait is in plain sight when it faces right, and hides no other sign" {
  set_time_limit(10m)
  read_plaited_signs("right", 1.0)
}

const gold = TestColor { r: 255, g: 210, b: 63, a: 255 }

// Someone with one finger, who goes by the advice and by what's drawn between the panels. The
// nearer of the two stands on `feet_row`.
data Toucher { tab: BrowserTab, width: F64, feet_row: F64, is_touching: Bool = false }

fn Toucher.touch(edit self, x: F64, y: F64) {
  if @is_touching { return @tab.finger_move(css("#stage"), x, y) }
  expect y < @tab.bounding_box(css(".dock")).y
  @tab.finger_down(css("#stage"), x, y)
  @is_touching = true
}

fn Toucher.lift(edit self) {
  if @is_touching { @tab.finger_up() }
  @is_touching = false
}

fn Toucher.edge(self, is_left: Bool) -> F64 {
  if is_left { 4.0 } else { @width - 4.0 }
}

// The outermost pixel of the next mark or its arrow, on the side where the page says that it lies.
fn Toucher.find_mark(self) -> Vector {
  is_left = scene(@tab).ends_with("left.")
  bottom = @tab.bounding_box(css(".dock")).y.to_int_clamped()
  for inset in 8..@width.to_int_clamped() by 12 {
    x = if is_left { inset } else { @width.to_int_clamped() - inset }
    for y in reverse max(100, bottom - 120)..bottom by 3 {
      if color_at(@tab, x, y) == gold { return xy(F64(x), F64(y)) }
    }
  }

  panic("Neither the mark nor its arrow is in sight.")
}

fn Toucher.obey(edit self, words: Str) {
  is_mark_left = scene(@tab).ends_with("left.")
  is_kelpie_left = scene(@tab).contains("to your left,")
  if words.starts_with("Hold out the brush") {
    @lift()
    @tab.tap("Brush")
  } else if words.starts_with("Keep brushing") {
    @lift()
  } else if words.starts_with("Come closer") {
    @touch(@edge(is_kelpie_left), @feet_row)
  } else if words.starts_with("It tosses") {
    @touch(@edge(not is_kelpie_left), @feet_row)
  } else if words.starts_with("Lead it") {
    if meters_apart(@tab) > 3 { @lift() } else { @touch(@edge(words.contains("left")), @feet_row) }
  } else if is_mark_left == is_kelpie_left {
    expect words.contains("landward")
    @touch(if is_kelpie_left { 0.4 * @width } else { 0.6 * @width }, @feet_row + 25.0)
  } else {
    mark = @find_mark()
    @touch(mark.x, mark.y)
  }
}

// The kelpie is ashore, and nobody has moved.
fn pass_by_touch(tab: BrowserTab, trial: Str, shape: Str) {
  window = tab.bounding_box(css("#stage"))
  var player = Toucher { tab, width: window.width, feet_row: find_feet(tab).y }
  player.touch(player.edge(false), player.feet_row)
  expect becomes_true(10s, () => meters_apart(tab) <= 3)
  player.lift()
  tab.tap("Trial")

  // A tap that came at once, and in the same place, would be taken for a double one.
  wait(500ms)
  tab.tap("Start {trial}")

  var glances = 0, last_words = ""
  loop {
    wait(500ms)
    if not scene(tab).contains("next mark") { break }
    timer = tab.bounding_box(role(:timer))
    expect timer.x + timer.width <= player.width and timer.y + timer.height <= window.height
    expect not tab.overflows_horizontally(css(".dock"))
    words = advice(tab)
    if words != last_words or glances % 8 == 0 {
      expect_heads_below_panel(tab)
      if trial != "Groom" or words.starts_with("It tosses") { _ = player.find_mark() }
    }

    player.obey(words)
    last_words = words
    glances += 1
  }

  expect scene(tab) == "The kelpie has become {shape}." and progress(tab)[0] == "65"
  expect_heads_below_panel(tab)
}

const smallest_windows = [(320, 320), (640, 320)]

test "in the smallest windows, an evening is begun by touch" {
  tab = open_game(window: each(smallest_windows))
  tab.tap("Go down to the shore")
  await_landing(tab)
}

test "in the smallest windows, Lead is started and passed by touch, with its line or an arrow in sight" {
  set_time_limit(5m)
  tab = on_shore(save: schooled_save, window: each(smallest_windows))
  pass_by_touch(tab, "Lead", "an otter")
}

test "in the smallest windows, Stay is started and passed by touch, with its next mark in sight" {
  set_time_limit(5m)
  tab = on_shore(save: schooled_save, window: each(smallest_windows))
  pass_by_touch(tab, "Stay", "a heron")
}

test "in the smallest windows, Groom is started and passed by touch, with each toss in sight" {
  set_time_limit(5m)
  tab = on_shore(save: schooled_save, window: each(smallest_windows))
  pass_by_touch(tab, "Groom", "a seal")
}

test "on a narrow phone, Stay is passed by presses on the beach, with its next mark in sight" {
  set_time_limit(5m)
  tab = on_shore(save: brush_save, window: (320, 568), has_touch_screen: true)
  pass_by_touch(tab, "Stay", "a heron")
}

// Nothing as pale as its coat reaches down to the controls, or nearly.
fn expect_kelpie_above_dock(tab: BrowserTab) {
  (top, width) = (dock_top(tab), tab.bounding_box(css("#stage")).width)
  expect not is_drawn(tab, top - 8.0, top, width, is_coat)
}

test "on a narrow phone, both of them are in sight above the reason for a failure" {
  set_time_limit(3m)
  tab = on_shore(save: brush_save, window: (320, 568), has_touch_screen: true)
  walk_up(tab)
  start_trial(tab, "Stay")
  while not advice(tab).starts_with("Failed") { wait(250ms) }
  expect_kelpie_above_dock(tab)
  feet = find_feet(tab)
  expect feet.y < dock_top(tab) and is_drawn(tab, feet.y - 90.0, feet.y, 320.0, is_coat)
  expect_heads_below_panel(tab)
}

test "on a short phone, a press on the beach takes a cornered player round the kelpie" {
  set_time_limit(3m)
  habits = Habits { approach: 100, stand: 100, graze: 0, shy: 0, rear: 0 }
  save = Bond { evenings: 3, trust: 60, habits }
  tab = on_shore(save: save, window: (375, 553), has_touch_screen: true)
  hold_key(tab, "left", 6s)
  await_offer(tab)
  tab.tap("Not this time")
  wait(500ms)
  tab.tap("Carry on")
  expect becomes_true(20s, () => advice(tab).contains("Go round the kelpie"))

  // The loch side is too narrow to pass.
  tab.finger_down(css("#stage"), 365.0, dock_top(tab) - 4.0)
  expect becomes_true(8s, () => scene(tab).contains("to your left"))
}

test "in a trial, in a window of any shape, there's beach to press between their feet and the dock" {
  set_time_limit(2m)
  tab = on_shore(save: schooled_save)
  walk_up(tab)
  start_trial(tab, "Stay")

  // The row of their feet doesn't depend on where they stand.
  evening = Evening { ..Evening.begin(Bond {}, 1), phase: :on_trial(:go_behind, 0) }
  for width in [320, 390, 641, 1280] {
    for height in [320, 400, 501, 568, 720] {
      tab.resize(width, height)
      view = Camera.framing(evening, xy(F64(width), F64(height)))
      feet = view.pixel_of(camera.on_stage(evening.player.position))
      expect tab.bounding_box(css(".dock")).y - feet.y > 30.0
    }
  }
}
