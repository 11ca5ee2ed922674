import test_tabs { becomes_true, css, open_tab, wait }
import ./helpers {
  advice, all_passed, await_offer, is_warning, meters_apart, on_shore, open_game, progress,
  signs_shown, walk_while,
}
import ./rules/bond { Bond }
import ./rules/habits { Habits }

with test_tabs

test "the page opens on a sunset" {
  tab = open_tab("/")
  tab.resize(1280, 720)
  wait(100ms)
  sky = tab.color_at(css("#stage"), 640.0, 250.0)
  expect sky.r > 200 and sky.r > sky.b
}

test "with the trials passed, the last lesson and an honest offer lead across the loch" {
  set_time_limit(5m)
  habits = Habits { approach: 90, stand: 90, accept_brush: 75 }
  tab = on_shore(save: Bond { evenings: 5, trust: 90, habits, best_times: all_passed })
  tab.click("Brush")
  walk_while(tab, "right", () => meters_apart(tab) > 2)
  tab.press("space")
  expect becomes_true(15s, () => advice(tab).ends_with("while it's leaning into the brush."))
  tab.press("space")
  wait(250ms)
  expect progress(tab) == ["91", "90", "90", "83"]
  expect tab.is_visible("Its next honest ride will cross the loch.")

  await_offer(tab)
  while signs_shown(tab).count(sign => is_warning(sign)) >= 2 {
    tab.click("Not this time")
    tab.click("Carry on")
    await_offer(tab)
  }

  tab.press("y")
  expect becomes_true(15s, () => tab.is_visible("Across the loch"))
  tab.click("Carry on")
  expect tab.screen().contains("You have gentled the kelpie.")
}

test "pressing things at random breaks nothing" {
  set_time_limit(2m)
  open_game().run_random_steps(60)
}
