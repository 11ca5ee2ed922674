import test_tabs { BrowserTab, becomes_true, role, wait }
import ./helpers {
  advice, await_offer, go_to_shore, on_shore, open_game, press_on_it, progress, saved_bond,
  teach_an_approach,
}
import ./rules/bond { Bond }

with test_tabs

test "a reload ends the evening, and keeps what was learned" {
  tab = open_game()
  teach_an_approach(tab)
  tab.reload()
  expect tab.is_visible("After 1 evening, it knows your step.")
  tab.click("Go down to the shore")
  expect tab.is_visible("Evening 2") and progress(tab) == ["1", "28", "20", "15"]
}

test "a tab gives way to another that's playing, and doesn't save over it" {
  tab = on_shore()
  tab.store(:local, "kelpie", `{"evenings":4,"trust":40}`)
  wait(1s)
  tab.click("Go down to the shore")
  expect tab.is_visible("Evening 5") and progress(tab) == ["40", "20", "20", "15"]
}

test "a damaged save gives a wild kelpie" {
  tab = open_game()
  tab.store(:local, "kelpie", each(`{"trust":400}`, "nonsense"))
  tab.reload()
  tab.click("Go down to the shore")
  expect progress(tab) == ["0", "20", "20", "15"]
  tab.reload()
  expect tab.is_visible("After 1 evening, it knows your step.")
}

test "a save with an unknown sign gives a new game, and its text is put by" {
  unreadable = `{"evenings":9,"trust":90,"known_signs":["tail_bogus"]}`
  tab = open_game()
  tab.store(:local, "kelpie", unreadable)
  tab.reload()
  expect tab.is_visible("It will offer you a ride. Look it over first.")
  tab.click("Go down to the shore")
  expect saved_bond(tab) == Bond { evenings: 1, trust: 0 }
  expect tab.stored(:local, "kelpie.unread") == unreadable
}

test "two open tabs take turns with one kelpie" {
  set_time_limit(2m)
  (first, second) = (open_game(), open_game())
  teach_an_approach(first)
  second.click("Go down to the shore")
  wait(250ms)
  expect second.is_visible("Evening 2") and progress(second) == ["1", "28", "20", "15"]
  expect first.is_visible("After 2 evenings, it knows your step.")
}

test "the game goes on when nothing can be saved" {
  tab = open_game()
  tab.set_storage_full(true)
  teach_an_approach(tab)
  expect progress(tab) == ["1", "28", "20", "15"]
}

test "a tab that slept through another's play doesn't save over it" {
  tab = open_game()
  tab.hide()
  tab.store(:local, "kelpie", `{"evenings":9,"trust":90}`, is_heard: false)
  tab.show()
  tab.click("Go down to the shore")
  wait(250ms)
  expect tab.is_visible("After 9 evenings, it knows your step.")
  wait(1s)
  tab.click("Go down to the shore")
  expect tab.is_visible("Evening 10") and progress(tab) == ["90", "20", "20", "15"]
  tab.reload()
  expect tab.is_visible("After 10 evenings, it knows your step.")
}

type Deed = begin | teach | frighten | start_over

// Leads up to a deed that changes the bond, and calls `just_before` at the last moment.
fn carry_out(tab: BrowserTab, deed: Deed, just_before: fn()) {
  if deed != :begin { go_to_shore(tab) }
  match deed {
    :begin => {
      just_before()
      tab.click("Go down to the shore")
    }
    :teach => {
      press_on_it(tab)
      expect becomes_true(20s, () => advice(tab).starts_with("Now!"))
      just_before()
      tab.press("space")
    }
    :frighten => {
      just_before()
      tab.press("space")
      tab.press("3")
      tab.key_down("right")
      wait(3s)
    }
    :start_over => {
      tab.click("Notebook")
      tab.click(role(:tab, "Habits"))
      tab.click("Start over")
      just_before()
      tab.click("Let it go")
    }
  }
}

test "whatever a tab does, it never replaces a save that it hasn't seen" {
  set_time_limit(2m)
  newer = `{"evenings":9,"trust":90}`
  tab = open_game(save: Bond { evenings: 0, trust: 5 })
  carry_out(tab, each(Deed.all), () => tab.store(:local, "kelpie", newer, is_heard: false))
  wait(250ms)
  expect saved_bond(tab) == Bond { evenings: 9, trust: 90 }
  expect tab.is_visible("After 9 evenings, it knows your step.")
}

test "saving picks up again once there's room" {
  tab = open_game(save: Bond { trust: 5 })
  tab.set_storage_full(true)
  teach_an_approach(tab)
  tab.set_storage_full(false)
  tab.press("space")
  expect becomes_true(15s, () => advice(tab).ends_with("reward it for ignoring you."))
  tab.press("space")
  wait(250ms)
  tab.reload()
  tab.click("Go down to the shore")
  expect tab.is_visible("Evening 2") and progress(tab) == ["6", "28", "20", "15"]
}

test "the buttons can still be tapped when nothing can be saved" {
  tab = open_game(window: (390, 700))
  tab.set_storage_full(true)
  go_to_shore(tab)
  tab.tap("Look at it")
  expect tab.attribute("Look at it", "aria-pressed") == "true"
}

const unsaved_warning = "Your progress can't be saved on this device."

// The pointer can only reach a button that nothing covers.
fn expect_warning_clear_of(tab: BrowserTab, buttons: [Str]) {
  for button in buttons { tab.hover(button) }
  expect tab.is_visible(unsaved_warning) and not tab.is_visible("Dismiss")
}

test "a failed save is told of from dusk to nightfall, and never in a button's way" {
  set_time_limit(2m)
  tab = open_game(save: Bond { trust: 10 }, window: (390, 700))
  expect not tab.is_visible(unsaved_warning)
  tab.set_storage_full(true)
  tab.click("Mute")
  go_to_shore(tab)
  expect_warning_clear_of(tab, ["Look at it", "Creep", "Walk", "Stride", "Notebook", "Unmute"])
  await_offer(tab)
  tab.hover("Not this time")
  tab.click("Climb on")
  expect becomes_true(5s, () => tab.is_visible("Drookit!"))
  tab.click("Carry on")
  expect_warning_clear_of(tab, ["Come back tomorrow"])
  tab.set_storage_full(false)
  tab.click("Come back tomorrow")
  expect not tab.is_visible(unsaved_warning)
}
