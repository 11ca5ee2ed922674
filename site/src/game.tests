import test_tabs { wait }
import ./helpers { go_to_shore, open_game, progress, teach_an_approach }

with test_tabs

test "a reload ends the evening, and keeps what was learned" {
  tab = open_game()
  teach_an_approach(tab)
  tab.reload()
  expect tab.is_visible("After 1 evening, it knows your step.")
  tab.click("Go down to the shore")
  expect tab.is_visible("Evening 2") and progress(tab) == ["1", "28", "20", "15"]
}

test "a tab gives way to another that's playing, and doesn't save over it" {
  tab = open_game()
  go_to_shore(tab)
  tab.store(:local, "kelpie", `{"evenings":4,"trust":40}`)
  wait(1s)
  tab.click("Go down to the shore")
  expect tab.is_visible("Evening 5") and progress(tab) == ["40", "20", "20", "15"]
}

test "a damaged save gives a wild kelpie" {
  tab = open_game()
  tab.store(:local, "kelpie", each(`{"trust":400}`, "nonsense"))
  tab.reload()
  tab.click("Go down to the shore")
  expect progress(tab) == ["0", "20", "20", "15"]
}

test "the game goes on when nothing can be saved" {
  tab = open_game()
  tab.set_storage_full(true)
  teach_an_approach(tab)
  expect progress(tab) == ["1", "28", "20", "15"]
}

test "a tab that slept through another's play doesn't save over it" {
  tab = open_game()
  tab.hide()
  tab.store(:local, "kelpie", `{"evenings":9,"trust":90}`, is_heard: false)
  tab.show()
  tab.click("Go down to the shore")
  wait(250ms)
  expect tab.is_visible("After 9 evenings, it knows your step.")
  tab.reload()
  tab.click("Go down to the shore")
  expect tab.is_visible("Evening 10") and progress(tab) == ["90", "20", "20", "15"]
}
