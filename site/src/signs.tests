// These read an offer's signs from the canvas, as a player has to.
import test_tabs { BrowserTab, becomes_true, wait }
import ./helpers {
  all_passed, await_landing, await_offer, hold_key, is_warning, on_shore, open_game, pass_groom,
  signs_shown,
}
import ./onlooker { Onlooker }
import ./pixels { is_coat, is_weed, pixel_at }
import ./rules/bond { Bond }
import ./rules/evening { Evening }
import ./rules/habits { Habits }
import ./rules/offer { Offer }
import ./rules/signs { Sign }
import ./rules/vector { xy }

with test_tabs

// This looks at every frame, since `becomes_true` can miss something so quick.
fn comes_and_goes(is_there: fn() -> Bool) -> Bool {
  var sightings = 0
  for _ in 0..24 {
    wait(50ms)
    if is_there() { sightings += 1 }
  }

  0 < sightings < 24
}

test "an offer's warnings are there to be seen" {
  set_time_limit(2m)
  tab = on_shore()
  await_offer(tab)
  tab.resize(1280, 720)
  tab.set_frame_rate(20)
  wait(500ms)
  expect signs_shown(tab) == ["Ears flicking", "Tail lashing", "Coiled to spring"]

  // Standing square, its rump would fill the first of these pixels and not the second.
  expect not is_coat(pixel_at(tab, 815, 295)) and is_coat(pixel_at(tab, 895, 370))
  expect comes_and_goes(() => is_coat(pixel_at(tab, 612, 217)))

  // A loose tail never swings up here, behind it.
  expect comes_and_goes(
    () => List.filled_by(6, step => pixel_at(tab, 1005, 270 + 10 * step)).any(is_weed)
  )
}

// Where the two of them stand for an offer, if the player is at one end of the beach.
fn offer_at_end(facing: F64) -> Evening {
  var evening = Evening.begin(Bond {}, 1)
  evening.phase = :offering(Offer.decide(0, :impish, 0, edit evening.rng))
  evening.player.position = xy(11.0 * facing, 2.0)
  evening.kelpie.position = xy(8.2 * facing, 2.0)
  evening.kelpie.facing = facing
  evening
}

fn stride_to_end(tab: BrowserTab, key: Str) {
  tab.press("3")
  hold_key(tab, key, 6s)
}

// If there's an evening to begin, this begins it, and strides off by holding `key`.
fn begins_evening(tab: BrowserTab, key: Str) -> Bool {
  for start in ["Go down to the shore", "Come back tomorrow"] {
    if not tab.is_visible(start) { continue }
    tab.click(start)
    stride_to_end(tab, key)
    return true
  }

  false
}

fn can_answer(tab: BrowserTab) -> Bool { tab.is_visible("Climb on") and tab.is_enabled("Climb on") }

// Waits for the next offer, through as many evenings as that takes.
fn await_offer_at_end(tab: BrowserTab, key: Str) {
  tab.resize(320, 320)
  tab.set_frame_rate(4)
  while not can_answer(tab) {
    _ = begins_evening(tab, key)
    wait(1s)
  }
}

// The width, the height and the pixel ratio.
const windows = [(320, 320, 2.0), (640, 320, 1.0), (320, 480, 1.5), (960, 540, 1.0)]

// A gentle kelpie offers most often.
const gentle_save = Bond {
  trust: 100,
  habits: Habits { approach: 80, stand: 80, accept_brush: 80 },
  best_times: all_passed,
}

// Refuses the offer that's showing. If it has an unseen sign, all three are first read from the
// picture, in each of the windows.
fn read_and_refuse(tab: BrowserTab, facing: F64, edit unseen: List<Text>) {
  shown = signs_shown(tab)
  if shown.any(title => unseen.has(title)) {
    // The camera is given time to come to rest.
    wait(2s)
    tab.set_frame_rate(onlooker.frames_a_second)
    for (width, height, pixel_ratio) in windows {
      tab.resize(width, height, pixel_ratio: pixel_ratio)
      wait(250ms)
      expect Onlooker(tab, offer_at_end(facing)).signs().map(sign => "{sign.title}") == shown
    }
  }

  unseen.retain(title => not shown.has(title))
  tab.press("n")
  is_trick = shown.count(title => is_warning(title)) >= 2
  expect tab.is_visible(if is_trick { "You saw through it" } else { "It meant it" })
  tab.click("Carry on")
}

fn titles(is_wanted: fn(Sign) -> Bool) -> List<Text> {
  Sign.all.filter(sign => is_wanted(sign)).map(sign => "{sign.title}")
}

// Refuses offers until every sign but the plait has been read.
fn read_every_sign(key: Str, facing: F64) {
  tab = open_game(save: gentle_save)
  var unseen = titles(sign => sign != :tail_plaited)
  while not unseen.is_empty() {
    await_offer_at_end(tab, key)
    read_and_refuse(tab, facing, edit unseen)
  }
}

test "an unplaited kelpie's twelve signs are in plain sight when it faces left" {
  set_time_limit(10m)
  read_every_sign("left", -1.0)
}

test "an unplaited kelpie's twelve signs are in plain sight when it faces right" {
  set_time_limit(10m)
  read_every_sign("right", 1.0)
}

// Grooms it each evening, and refuses offers until the plait has been read beside every sign of the
// ears and the weight.
fn read_plaited_signs(key: Str, facing: F64) {
  tab = open_game(save: gentle_save)
  var unseen = titles(sign => sign.part != :tail)
  while not unseen.is_empty() {
    tab.resize(320, 320)
    tab.set_frame_rate(4)
    if begins_evening(tab, key) {
      tab.press("2")
      await_landing(tab)
      pass_groom(tab)

      // The offer that waited for the trial comes before there's time to get back to the end.
      await_offer(tab)
      tab.press("n")
      tab.click("Carry on")
      stride_to_end(tab, key)
    }

    if can_answer(tab) {
      expect signs_shown(tab)[1] == "Tail plaited"
      read_and_refuse(tab, facing, edit unseen)
    }

    wait(1s)
  }
}

test "a plait is in plain sight when it faces left, and hides no other sign" {
  set_time_limit(10m)
  read_plaited_signs("left", -1.0)
}

test "a plait is in plain sight when it faces right, and hides no other sign" {
  set_time_limit(10m)
  read_plaited_signs("right", 1.0)
}
