// Steps that the page tests share.
import json
import test_tabs { BrowserTab, becomes_true, css, open_blank_tab, wait }
import ./rules/bond { Bond }
import ./rules/habits { Habits }
import ./rules/trials { BestTimes }

pub const schooled_save = Bond {
  evenings: 5,
  trust: 60,
  habits: Habits { approach: 100, stand: 100, accept_brush: 100, shy: 0, rear: 0 },
}

pub const brush_save = Bond { trust: 60, habits: Habits { stand: 85, accept_brush: 85 } }

pub const all_passed = BestTimes { lead: 9000, stay: 9000, groom: 9000 }

// Opens the game at its title. A small window and few frames keep the tests quick. A touch screen
// has larger buttons.
pub fn open_game(
  save: Bond? = none,
  window: (Int, Int) = (800, 600),
  has_touch_screen: Bool = false,
) -> BrowserTab {
  tab = open_blank_tab()
  if has_touch_screen { tab.add_touch_screen() }
  if save is some(bond) { store_save(tab, bond) }
  tab.resize(window.0, window.1)
  tab.set_frame_rate(4)
  tab.visit("/")
  tab
}

// The same, once the kelpie has come ashore, seven meters to the player's right.
pub fn on_shore(
  save: Bond? = none,
  window: (Int, Int) = (800, 600),
  has_touch_screen: Bool = false,
) -> BrowserTab {
  tab = open_game(save: save, window: window, has_touch_screen: has_touch_screen)
  go_to_shore(tab)
  expect meters_apart(tab) == 7
  tab
}

// A page that's open hears of this as it would of another tab's play.
pub fn store_save(tab: BrowserTab, bond: Bond) { tab.store(:local, "kelpie", json.encode(bond)) }

pub fn go_to_shore(tab: BrowserTab) {
  tab.click("Go down to the shore")
  await_landing(tab)
}

pub fn await_landing(tab: BrowserTab) {
  expect becomes_true(10s, () => scene(tab).contains("meters"))
}

pub fn scene(tab: BrowserTab) -> Text { tab.attribute(css("#stage"), "aria-label") else "" }

pub fn dock_top(tab: BrowserTab) -> F64 { tab.bounding_box(css(".dock")).y }

pub fn advice(tab: BrowserTab) -> Text { tab.texts(css(".advice")).join("") }

pub fn is_pressed(tab: BrowserTab, button: Str) -> Bool {
  tab.attribute(button, "aria-pressed") == "true"
}

// Trust, and then the three lessons.
pub fn progress(tab: BrowserTab) -> List<Text> { tab.texts(css(".progress dd")) }

pub fn saved_bond(tab: BrowserTab) -> Bond {
  json.decode<Bond>(tab.stored(:local, "kelpie") else panic("Nothing is saved."))
}

// The panel leaves out the vices, but every lesson is saved as it's learned.
pub fn saved_habits(tab: BrowserTab) -> Habits { saved_bond(tab).habits }

pub fn await_offer(tab: BrowserTab) {
  expect becomes_true(60s, () => tab.is_visible("Climb on"))
  expect tab.is_disabled("Climb on") and tab.is_disabled("Not this time")
  wait(1s)
}

// The signs that the picture's description names, without the sentence before them.
pub fn signs_shown(tab: BrowserTab) -> List<Text> {
  scene(tab).split('.').list()[1..4].map(words => "{words.trim()}")
}

// The page tests keep their own list of the warnings.
pub fn is_warning(sign: Str) -> Bool {
  ["pinned", "flicking", "lashing", "clamped", "Coiled", "Tipping"].any(word => sign.contains(word))
}

pub fn meters_apart(tab: BrowserTab) -> Int {
  scene(tab).words().list()[3].to_int() else panic("The scene gives no distance.")
}

// Which arrow key leads toward the kelpie, and which away from it.
pub fn ways(tab: BrowserTab) -> (Str, Str) {
  if scene(tab).contains("to your left,") { ("left", "right") } else { ("right", "left") }
}

pub fn hold_key(tab: BrowserTab, key: Str, time: Duration) {
  tab.key_down(key)
  wait(time)
  tab.key_up(key)
}

// Holds a key down for as long as `goes_on` is true.
pub fn walk_while(tab: BrowserTab, key: Str, goes_on: fn() -> Bool) {
  tab.key_down(key)
  expect becomes_true(15s, () => not goes_on())
  tab.key_up(key)
}

// Walks until the kelpie is three meters off, which is near enough to ask for a trial.
pub fn walk_up(tab: BrowserTab) { walk_while(tab, ways(tab).0, () => meters_apart(tab) > 3) }

// Looks at a kelpie that has just landed, and walks up until it's felt.
pub fn press_on_it(tab: BrowserTab) {
  tab.press("space")
  hold_key(tab, "right", 2s)
}

// Plays the start of a first evening, and rewards one approach.
pub fn teach_an_approach(tab: BrowserTab) {
  go_to_shore(tab)
  press_on_it(tab)
  expect becomes_true(20s, () => advice(tab).ends_with("while it's coming closer."))
  tab.press("space")
  wait(250ms)
}

pub fn start_trial(tab: BrowserTab, title: Str) {
  tab.press("t")
  tab.click("Start {title}")
}

// Walks up to the kelpie, and does as the advice says until it's a seal.
pub fn pass_groom(tab: BrowserTab) {
  (toward, away) = ways(tab)
  walk_up(tab)
  start_trial(tab, "Groom")
  tab.press("b")
  wait(250ms)
  for _ in 0..3 {
    walk_while(tab, toward, () => advice(tab).starts_with("Come closer"))
    expect becomes_true(3s, () => advice(tab).starts_with("It tosses"))
    walk_while(tab, away, () => advice(tab).starts_with("It tosses"))
  }

  expect scene(tab) == "The kelpie has become a seal."
  tab.press("b")
}
