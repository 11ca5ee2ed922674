import test_tabs
import ./helpers { open_game, teach_an_approach }

test "muting in the middle of a tune is remembered" with test_tabs {
  tab = open_game()
  teach_an_approach(tab)
  tab.click("Mute")
  tab.reload()
  tab.click("Unmute")
  expect tab.is_visible("Mute")
}
