// These play on the page, and see that the kelpie learns only when the player chooses to ease off.
import test_tabs { BrowserTab, becomes_true, css, wait }
import ./helpers {
  advice, await_landing, hold_key, meters_apart, on_shore, open_game, progress, saved_habits, scene,
  walk_up, walk_while,
}
import ./pixels { find_feet, green, pixel_at }
import ./rules/bond { Bond }
import ./rules/habits { Habits }

with test_tabs

test "a diagonal retreat that goes on along the inland edge teaches once" {
  set_time_limit(3m)
  tab = open_game(
    save: Bond { evenings: 3, trust: 60, habits: Habits { stand: 85 } },
    window: (320, 320),
  )
  tab.click("Go down to the shore")
  hold_key(tab, "up", 1s)
  await_landing(tab)
  tab.set_frame_rate(20)
  tab.press("3")
  hold_key(tab, "down", 1s)
  walk_while(tab, "right", () => not scene(tab).contains("to your left"))
  tab.press("1")
  tab.press("space")
  expect becomes_true(10s, () => advice(tab).starts_with("Now! Back away or look away"))

  before = saved_habits(tab)
  tab.key_down("down")
  tab.key_down("right")
  wait(250ms)
  taught = saved_habits(tab)
  expect taught != before
  for _ in 0..23 {
    wait(250ms)
    expect saved_habits(tab) == taught and not advice(tab).contains("Keep the pressure on")
  }

  tab.key_up("down")
  tab.key_up("right")
  wait(1450ms)
  expect advice(tab) == "It feels you. Keep the pressure on for a moment."
  wait(50ms)
  expect advice(tab).starts_with("Now!") or advice(tab).starts_with("Hold steady.")
}

type Pause = notebook | trials | hiding

fn pause_and_return(tab: BrowserTab, pause: Pause) {
  match pause {
    :notebook => tab.press_in("Notebook", "enter")
    :trials => tab.press("t")
    :hiding => tab.hide()
  }

  wait(1s)
  if pause == :hiding { tab.show() } else { tab.press("escape") }
}

fn is_tag_lit(tab: BrowserTab) -> Bool {
  advice(tab).starts_with("Now!") or advice(tab).starts_with("Hold steady.")
}

// The player stands four meters off with their gaze on, and the tag is green.
fn with_tag_green() -> BrowserTab {
  tab = on_shore(
    save: Bond { evenings: 3, trust: 80, habits: Habits { approach: 60, stand: 70 } },
    window: (320, 320),
  )
  tab.press("space")
  walk_while(tab, "right", () => meters_apart(tab) > 4)
  expect becomes_true(10s, () => advice(tab).starts_with("Now!"))
  tab.set_frame_rate(10)
  tab
}

type Walker = key | mouse | finger

fn stride_at_it(tab: BrowserTab, walker: Walker) {
  tab.press("3")
  match walker {
    :key => tab.key_down("right")
    :mouse => {
      tab.point_at(css("#stage"), 250.0, 150.0)
      tab.pointer_down()
    }
    :finger => tab.finger_down(css("#stage"), 250.0, 150.0)
  }

  wait(200ms)
}

test "a pause in mid-stride stops the player, teaches nothing, and empties the ring" {
  set_time_limit(2m)
  tab = with_tag_green()
  before = saved_habits(tab)
  stride_at_it(tab, :key)
  pause_and_return(tab, each(Pause.all))
  wait(200ms)
  expect saved_habits(tab) == before

  // The key is still down, so the keyboard goes on repeating it.
  tab.key_repeat("right")
  wait(1s)
  expect advice(tab) == "It feels you. Keep the pressure on for a moment."
  wait(400ms)
  expect is_tag_lit(tab) and saved_habits(tab) == before
}

test "whatever does the walking, a stride that's cut short for the player teaches nothing" {
  set_time_limit(5m)
  (walker, pause) = (each(Walker.all), each(Pause.all))
  tab = with_tag_green()
  before = saved_habits(tab)
  stride_at_it(tab, walker)
  pause_and_return(tab, pause)
  wait(200ms)
  expect saved_habits(tab) == before and not is_tag_lit(tab)
}

test "nor does a stride teach if the browser takes the touch away" {
  tab = with_tag_green()
  before = saved_habits(tab)
  stride_at_it(tab, :finger)
  tab.cancel_touch()
  wait(200ms)
  expect saved_habits(tab) == before and not is_tag_lit(tab)
}

test "letting go in mid-stride, with no pause, is a release" {
  tab = with_tag_green()
  before = saved_habits(tab)
  tab.press("3")
  hold_key(tab, "right", 200ms)
  wait(200ms)
  expect advice(tab).starts_with("Well timed.") and saved_habits(tab) != before
}

test "a pause from a standstill keeps the hold" {
  set_time_limit(2m)
  tab = with_tag_green()
  before = saved_habits(tab)
  pause_and_return(tab, each(Pause.all))
  wait(100ms)
  expect advice(tab).starts_with("Now!") and saved_habits(tab) == before
  tab.press("space")
  wait(100ms)
  expect advice(tab).starts_with("Well timed.") and saved_habits(tab) != before
}

// The player has stood three meters off for a moment, and has just turned their gaze on it.
fn three_meters_off() -> BrowserTab {
  tab = on_shore(
    save: Bond { evenings: 3, trust: 60, habits: Habits { approach: 80, stand: 85 } },
    window: (800, 450),
  )
  walk_up(tab)
  wait(1500ms)
  tab.click("Look at it")
  tab
}

test "a mouse or a trembling finger that's held on the player's own feet teaches nothing" {
  set_time_limit(3m)
  is_finger = each(false, true)
  tab = three_meters_off()
  (before, feet) = (saved_habits(tab), find_feet(tab))
  if is_finger {
    tab.finger_down(css("#stage"), feet.x, feet.y)
  } else {
    tab.point_at(css("#stage"), feet.x, feet.y)
    tab.pointer_down()
  }

  for second in 0..18 {
    wait(1s)
    tremble = if second % 2 == 0 { 2.0 } else { -2.0 }
    if is_finger {
      tab.finger_move(css("#stage"), feet.x + tremble, feet.y - tremble)
    }

    expect saved_habits(tab) == before
  }
}

test "a press behind the player teaches once however long it's held, and moving it walks again" {
  set_time_limit(3m)
  tab = three_meters_off()
  expect becomes_true(10s, () => advice(tab).starts_with("Now!"))
  (before, feet) = (saved_habits(tab), find_feet(tab))

  // A meter is about 65 pixels here.
  tab.point_at(css("#stage"), feet.x - 33.0, feet.y)
  tab.pointer_down()
  wait(250ms)
  taught = saved_habits(tab)
  expect taught != before
  for _ in 0..14 {
    wait(1s)
    expect saved_habits(tab) == taught
  }

  expect is_tag_lit(tab)
  tab.point_at(css("#stage"), feet.x - 98.0, feet.y)
  wait(250ms)
  expect saved_habits(tab) != taught
}

// Walks up and looks at it, and looks away once the advice ends with `cue`.
fn release_at(tab: BrowserTab, cue: Str) {
  walk_up(tab)
  tab.press("space")
  expect becomes_true(20s, () => advice(tab).ends_with(cue))
  tab.press("space")
  wait(250ms)
}

test "a release that's badly timed teaches a vice, and earns no trust" {
  set_time_limit(2m)
  habits = Habits { approach: 0, stand: 0, graze: 100, shy: 0, rear: 0 }
  tab = on_shore(save: Bond { trust: 60, habits })
  expect saved_habits(tab).graze == 73
  release_at(tab, "reward it for ignoring you.")
  expect advice(tab) == "Och. You eased off while it was ignoring you."
  expect saved_habits(tab) == Habits { ..habits, graze: 81 } and progress(tab)[0] == "60"
}

// How many pixels wide the green writing is, in the rows above the kelpie's head.
fn green_writing_width(tab: BrowserTab) -> Int {
  var columns = List<Int>()
  for x in 300..800 by 2 {
    if [199, 202, 205, 208].any(y => pixel_at(tab, x, y) == green) { columns.push(x) }
  }

  (columns.last() else return 0) - columns[0]
}

test "a lesson that it knows by heart still earns trust" {
  set_time_limit(2m)
  habits = Habits { approach: 0, stand: 100, graze: 0, shy: 0, rear: 0 }
  tab = on_shore(save: Bond { trust: 60, habits })
  release_at(tab, "while it's standing still.")
  expect saved_habits(tab) == habits and progress(tab)[0] == "61"

  // "It knows that by heart" floats there, and is about twice as wide as "Stand +0" would be.
  expect green_writing_width(tab) > 160
}
