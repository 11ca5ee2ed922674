// These play on the page, and see that the kelpie learns only when the player chooses to ease off.
import test_tabs { becomes_true, wait }
import ./helpers { advice, hold_key, open_game, saved_habits, scene, walk_while }

with test_tabs

test "a diagonal retreat that goes on along the inland edge teaches once" {
  set_time_limit(3m)
  tab = open_game()
  tab.resize(320, 320)
  tab.store(:local, "kelpie", `{"evenings":3,"trust":60,"habits":{"stand":85}}`)
  tab.click("Go down to the shore")
  hold_key(tab, "up", 1s)
  expect becomes_true(10s, () => scene(tab).contains("meters"))
  tab.set_frame_rate(20)
  tab.press("3")
  hold_key(tab, "down", 1s)
  walk_while(tab, "right", () => not scene(tab).contains("to your left"))
  tab.press("1")
  tab.press("space")
  expect becomes_true(10s, () => advice(tab).starts_with("Now! Back away or look away"))

  before = saved_habits(tab)
  tab.key_down("down")
  tab.key_down("right")
  wait(250ms)
  taught = saved_habits(tab)
  expect taught != before
  for _ in 0..23 {
    wait(250ms)
    expect saved_habits(tab) == taught and not advice(tab).contains("Keep the pressure on")
  }

  tab.key_up("down")
  tab.key_up("right")
  wait(1450ms)
  expect advice(tab) == "It feels you. Keep the pressure on for a moment."
  wait(50ms)
  expect advice(tab).starts_with("Now!") or advice(tab).starts_with("Hold steady.")
}
