import test_tabs { BrowserTab, becomes_true, css, wait }
import ./helpers { advice, is_pressed, open_game, progress, teach_an_approach }
import ./rules/bond { Bond }
import ./rules/habits { Habits }

with test_tabs

// Returns how many of the offers were tricks.
fn refuse_until_nightfall(tab: BrowserTab) -> Int {
  var tricks_refused = 0
  while not tab.is_visible("Come back tomorrow") {
    wait(2s)
    tab.press("n")
    if tab.is_visible("You saw through it") { tricks_refused += 1 }
    if tab.is_visible("Carry on") { tab.click("Carry on") }
  }

  tricks_refused
}

test "nightfall adds up the evening, good and bad, and tomorrow goes on from it" {
  set_time_limit(2m)
  tab = open_game()
  teach_an_approach(tab)
  tab.press("space")
  expect becomes_true(15s, () => advice(tab).ends_with("reward it for ignoring you."))
  tab.press("space")
  expect refuse_until_nightfall(tab) == 2
  expect tab.texts(css(".changes li")) == ["Trust +7", "Approach +8", "Ignore you +8"]
  expect not tab.screen().contains("It learned nothing tonight.")
  tab.double_click("Come back tomorrow")
  expect tab.is_visible("Evening 2") and progress(tab) == ["7", "28", "20", "15"]
  expect tab.has_text(css(".progress header"), " 70s of light")
}

test "a schooled kelpie's quiet evening draws no advice, and tomorrow keeps only the pace" {
  set_time_limit(2m)
  habits = Habits { approach: 80, stand: 80, accept_brush: 80 }
  tab = open_game(save: Bond { trust: 90, habits })
  tab.click("Go down to the shore")
  for key in ["1", "space", "b"] { tab.press(key) }
  buttons = ["Look at it", "Brush", "Creep"]
  expect buttons.all(button => is_pressed(tab, button))
  _ = refuse_until_nightfall(tab)
  expect tab.is_visible("The ripples close over its ears, and you walk home by lantern.")
  expect tab.count(css(".changes li")) == 1
    and not tab.screen().contains("It learned nothing tonight.")
  tab.click("Come back tomorrow")
  expect buttons.map(button => is_pressed(tab, button)) == [false, false, true]
}
