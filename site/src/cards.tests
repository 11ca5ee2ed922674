import test_tabs { becomes_true, css, wait }
import ./helpers { advice, open_game, progress, teach_an_approach }

with test_tabs

test "nightfall adds up the evening, good and bad, and tomorrow goes on from it" {
  set_time_limit(2m)
  tab = open_game()
  teach_an_approach(tab)
  tab.press("space")
  expect becomes_true(15s, () => advice(tab).ends_with("reward it for ignoring you."))
  tab.press("space")
  var tricks_refused = 0
  while not tab.is_visible("Come back tomorrow") {
    wait(2s)
    tab.press("n")
    if tab.is_visible("You saw through it") { tricks_refused += 1 }
    if tab.is_visible("Carry on") { tab.click("Carry on") }
  }

  expect tricks_refused == 2
  expect tab.texts(css(".changes li")) == ["Trust +7", "Approach +8", "Ignore you +8"]
  expect not tab.screen().contains("It learned nothing tonight.")
  tab.double_click("Come back tomorrow")
  expect tab.is_visible("Evening 2") and progress(tab) == ["7", "28", "20", "15"]
  expect tab.has_text(css(".progress header"), " 70s of light")
}
