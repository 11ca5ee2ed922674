import test_tabs { css, wait }
import ./helpers { is_pressed, meters_apart, on_shore, open_game }
import ./rules/bond { Bond }
import ./rules/habits { Habits }

with test_tabs

test "the keys walk at the chosen pace" {
  (pace_key, key, distance) = each(("1", "right", 6), ("3", "d", 4), ("2", "left", 8))
  tab = on_shore()
  tab.press(pace_key)
  tab.key_down(key)
  wait(1s)
  expect meters_apart(tab) == distance
}

test "opposite keys cancel out, until one is let go" {
  tab = on_shore(save: Bond { trust: 60 })
  tab.press("3")
  tab.key_down("left")
  tab.key_down("right")
  wait(1s)
  expect meters_apart(tab) == 7
  tab.key_up("left")
  wait(1s)
  expect meters_apart(tab) == 4
}

test "a held finger walks, until the touch is interrupted" {
  tab = on_shore()
  tab.click("Stride")
  tab.finger_down(css("#stage"), 600.0, 400.0)
  wait(500ms)
  tab.cancel_touch()
  wait(750ms)
  expect meters_apart(tab) == 6
}

test "Space switches the gaze once a press, even after a click on another button" {
  tab = on_shore()
  tab.click("Creep")
  tab.press("2")
  tab.key_down("space")
  tab.key_repeat("space")
  tab.key_up("space")
  expect is_pressed(tab, "Look at it") and is_pressed(tab, "Walk")
  tab.click("Look at it")
  expect not is_pressed(tab, "Look at it")
  tab.press("space")
  expect is_pressed(tab, "Look at it")
}

test "the mouse walks only while its button is down" {
  tab = on_shore()
  tab.click("Stride")
  tab.point_at(css("#stage"), 600.0, 400.0)
  tab.pointer_down()
  wait(500ms)
  tab.pointer_up()
  tab.point_at(css("#stage"), 620.0, 400.0)
  wait(750ms)
  expect meters_apart(tab) == 6
}

// Leaving the window does the same, but a test can't take the focus from a window.
test "hiding the tab lets go of a held key" {
  tab = on_shore()
  tab.press("3")
  tab.key_down("right")
  tab.hide()
  tab.show()
  wait(1s)
  expect meters_apart(tab) == 7
}

test "one thumb can tap Look while the other is walking" {
  tab = on_shore()
  tab.finger_down(css("#stage"), 600.0, 400.0)
  tab.finger_down("Look at it", 10.0, 10.0, finger: 2)
  tab.finger_up(finger: 2)
  expect is_pressed(tab, "Look at it")
}

type Walker = nobody | finger | mouse

test "a tap on any control counts once, whatever is doing the walking" {
  set_time_limit(2m)
  tab = open_game(save: Bond { habits: Habits { stand: 80 } })
  tab.click("Go down to the shore")
  match each(Walker.all) {
    :nobody => {}
    :finger => tab.finger_down(css("#stage"), 100.0, 400.0)
    :mouse => {
      tab.point_at(css("#stage"), 100.0, 400.0)
      tab.pointer_down()
    }
  }

  for button in ["Look at it", "Creep", "Stride", "Walk", "Brush"] {
    wait(500ms)
    expect not is_pressed(tab, button)
    tab.finger_down(button, 10.0, 10.0, finger: 2)
    tab.finger_up(finger: 2)
    expect is_pressed(tab, button)
  }
}

test "of two fingers on the beach, whichever stays down goes on walking" {
  (lifted, distance) = each((1, 10), (2, 4))
  tab = on_shore()
  tab.press("3")
  tab.finger_down(css("#stage"), 600.0, 400.0)
  tab.finger_down(css("#stage"), 5.0, 400.0, finger: 2)
  tab.finger_up(finger: lifted)
  wait(1s)
  expect meters_apart(tab) == distance
}
