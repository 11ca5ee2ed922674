import test_tabs { BrowserTab, becomes_true, css, wait }
import ./helpers { await_offer, is_warning, on_shore, progress, signs_shown }
import ./rules/bond { Bond }

with test_tabs

fn at_first_offer() -> BrowserTab {
  tab = on_shore(save: Bond { trust: 10 })

  // There's nothing to accept yet.
  tab.press("y")
  await_offer(tab)
  expect signs_shown(tab).count(sign => is_warning(sign)) == 3
  tab
}

test "refusing a trick earns trust, and explains the signs that were shown" {
  set_time_limit(2m)
  tab = at_first_offer()
  shown = signs_shown(tab)

  // Neither time nor a stray key answers for the player.
  tab.press("space")
  wait(2s)
  expect signs_shown(tab) == shown
  tab.press("n")
  tab.press("y")
  expect tab.is_visible("You saw through it")
  expect tab.texts(css(".sign h3")) == shown
  expect tab.texts(css(".ominous h3")) == shown.filter(sign => is_warning(sign))
  expect tab.has_text(css(".reckoning"), "It showed three warnings.")
  tab.click("Carry on")
  expect progress(tab) == ["13", "20", "20", "15"]
}

test "climbing onto a trick ends in a soaking" {
  set_time_limit(2m)
  tab = at_first_offer()
  tab.click("Climb on")
  tab.press("n")
  expect becomes_true(5s, () => tab.is_visible("Drookit!"))
  tab.click("Carry on")
  expect tab.is_visible("The end of evening 1") and tab.screen().contains("You squelch home.")
  expect tab.texts(css(".changes li")) == ["Trust −6"]
  expect tab.screen().contains("It learned nothing tonight.")
}

test "a key that was already held down never answers" {
  set_time_limit(2m)
  tab = on_shore()
  tab.key_down("y")
  await_offer(tab)
  tab.key_repeat("y")
  expect tab.is_visible("Climb on")
  tab.key_up("y")
  tab.press("y")
  expect not tab.is_visible("Climb on")
}

test "a key that's tapped as the offer appears can't answer before the signs are drawn" {
  set_time_limit(2m)
  tab = on_shore()
  while not tab.is_visible("Climb on") { wait(250ms) }
  tab.press("y")
  wait(750ms)
  tab.press("n")
  expect tab.is_disabled("Climb on")
  wait(250ms)
  tab.press("y")
  expect not tab.is_visible("Climb on")
}
