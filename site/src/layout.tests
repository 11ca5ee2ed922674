// These set the real panels beside what's really drawn, in windows on each side of every size at
// which the styles change.
import test_tabs { BrowserTab, css, wait }
import ./art/panels { form_in, progress_corner, tools_corner }
import ./helpers { advice, brush_save, dock_top, on_shore, open_game, start_trial, walk_up }
import ./pixels { dark, find_feet, green, pixel_at, red }
import ./rules/bond { Bond }
import ./rules/habits { Habits, Strength }
import ./rules/vector { xy }

with test_tabs

const windows = [
  (320, 320), (320, 441), (320, 501), (320, 568), (320, 581), (360, 560), (375, 501), (375, 553),
  (401, 501), (540, 540), (641, 320), (641, 501), (641, 581), (1024, 720),
]

// An arrow's outline is as dark as a tag, but its tip is too narrow to count.
fn has_tag_in_row(tab: BrowserTab, width: Int, y: Int) -> Bool {
  row = List.filled_by(width / 10, step => pixel_at(tab, 10 * step, y))
  row.count(color => [dark, green, red].has(color)) >= 3
}

// The two of them stand on the same row, since neither has gone inland or toward the loch.
fn expect_room(tab: BrowserTab, width: Int) {
  feet = find_feet(tab)
  expect dock_top(tab) - feet.y >= 30.0
  row = feet.y.to_int_clamped()
  expect has_tag_in_row(tab, width, row + 24) and not has_tag_in_row(tab, width, row - 2)
}

type Moment = training | trial | failure

// The notebook holds the game at that moment, and the picture goes on behind it.
fn held_at(moment: Moment, has_touch_screen: Bool, stand: Strength) -> BrowserTab {
  save = Bond { trust: 100, has_crossed: true, habits: Habits { graze: 100, shy: 0, stand } }
  tab = on_shore(save: save, window: (320, 320), has_touch_screen: has_touch_screen)
  walk_up(tab)
  if moment != :training {
    start_trial(tab, "Stay")
    tab.press("space")
  }

  // This advice is the longest that a player is likely to see.
  while moment == :failure and not advice(tab).ends_with("reward it for ignoring you.") {
    wait(250ms)
  }

  expect advice(tab).starts_with("Failed: its attention ran out") == (moment == :failure)
  tab.click("Notebook")
  tab
}

test "in any window, the controls leave 30 pixels below their feet, and the tag is below them too" {
  set_time_limit(10m)

  // The brush comes once it has learned to stand.
  (moment, has_touch_screen, stand) = each<(Moment, Bool, Strength)>(
    (:training, true, 79),
    (:trial, true, 80),
    (:failure, true, 80),
    (:failure, false, 80),
  )

  tab = held_at(moment, has_touch_screen, stand)
  for (width, height) in windows {
    tab.resize(width, height)
    wait(250ms)
    expect_room(tab, width)
  }
}

test "in a trial, in a window of any shape, there's beach to press between their feet and the dock" {
  set_time_limit(5m)
  tab = held_at(:trial, false, 80)
  for width in [320, 390, 641, 1280] {
    for height in [320, 400, 501, 568, 720] {
      tab.resize(width, height)
      wait(250ms)
      expect dock_top(tab) - find_feet(tab).y > 30.0
    }
  }
}

test "no button is smaller in any window than in the smallest, where it keeps its size" {
  (has_touch_screen, widths) = each(
    (true, [100.0, 70.0, 56.0, 47.0, 54.0, 28.0]),
    (false, [100.0, 63.0, 50.0, 43.0, 49.0, 26.0]),
  )

  tab = held_at(:training, has_touch_screen, 80)
  for (width, height) in windows {
    tab.resize(width, height)
    buttons = tab.bounding_boxes(css(".dock button"))
    expect buttons.size == widths.size
    for at, button in buttons { expect button.width >= widths[at] and button.height >= 30.0 }
  }
}

test "the panels are no larger than the tests of geometry take them to be" {
  set_time_limit(2m)
  (has_touch_screen, is_unsaved) = each((false, false), (true, true))
  tab = open_game(save: brush_save, has_touch_screen: has_touch_screen)
  tab.set_storage_full(is_unsaved)
  tab.click("Go down to the shore")
  for (width, height) in windows[..] + [(640, 440), (640, 580)] {
    tab.resize(width, height)
    window = xy(F64(width), F64(height))
    (panel, tools) = (tab.bounding_box(css(".progress")), tab.bounding_box(css(".tools")))
    corner = progress_corner(form_in(window), is_unsaved)
    expect panel.x + panel.width <= corner.x and panel.y + panel.height <= corner.y
    buttons = tools_corner(window, has_touch_screen)
    expect tools.x >= buttons.x and tools.y + tools.height <= buttons.y
  }
}
