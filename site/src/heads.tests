// These see on the canvas that no panel hides the player or the kelpie.
import test_tabs { BrowserTab, css, wait }
import ./helpers {
  advice, brush_save, dock_top, go_to_shore, hold_key, on_shore, open_game, progress, start_trial,
  walk_up,
}
import ./pixels { expect_heads_below_panel, find_feet, is_bonnet, is_coat, is_drawn, is_pale }
import ./rules/bond { Bond }
import ./rules/habits { Habits }

with test_tabs

test "in a short window, the progress panel hides neither head, and gives the trust and the light" {
  set_time_limit(2m)
  width = each(640, 320)
  tab = on_shore(window: (width, 320))
  tab.key_down("right")
  wait(2s)
  expect_heads_below_panel(tab)
  expect is_drawn(tab, 0.0, 130.0, F64(width), is_bonnet)
  expect is_drawn(tab, 0.0, 130.0, F64(width), is_pale)
  expect progress(tab)[0] == "0" and tab.has_text(css(".progress header"), "s of light")
}

test "from the front or the back of the beach, no head is behind the panel, however tall it grows" {
  set_time_limit(5m)
  key = each("up", "down")
  tab = open_game(save: Bond { trust: 100, has_crossed: true, habits: Habits { rear: 0 } })
  tab.set_storage_full(true)
  go_to_shore(tab)
  hold_key(tab, key, 1500ms)
  for (width, height) in [(320, 320), (640, 320), (844, 390), (480, 450), (700, 510), (1024, 560)] {
    tab.resize(width, height)
    wait(250ms)
    expect_heads_below_panel(tab)
  }

  tab.resize(320, 320)
  tab.click("Lessons and goal")
  wait(250ms)
  expect_heads_below_panel(tab)
}

// Nothing as pale as its coat reaches down to the controls, or nearly.
fn expect_kelpie_above_dock(tab: BrowserTab) {
  (top, width) = (dock_top(tab), tab.bounding_box(css("#stage")).width)
  expect not is_drawn(tab, top - 8.0, top, width, is_coat)
}

test "on a narrow phone, both of them are in sight above the reason for a failure" {
  set_time_limit(3m)
  tab = on_shore(save: brush_save, window: (320, 568), has_touch_screen: true)
  walk_up(tab)
  start_trial(tab, "Stay")
  while not advice(tab).starts_with("Failed") { wait(250ms) }
  expect_kelpie_above_dock(tab)
  feet = find_feet(tab)
  expect feet.y < dock_top(tab) and is_drawn(tab, feet.y - 90.0, feet.y, 320.0, is_coat)
  expect_heads_below_panel(tab)
}
