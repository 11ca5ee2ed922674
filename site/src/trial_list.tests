import test_tabs { BrowserTab, becomes_true, css, role, wait }
import ./helpers {
  advice, meters_apart, on_shore, progress, scene, schooled_save, start_trial, walk_up,
}
import ./rules/bond { Bond }
import ./rules/habits { Habits }

with test_tabs

fn can_start(tab: BrowserTab) -> List<Bool> {
  Trial.all.map(trial => tab.is_enabled("Start {trial.title}"))
}

test "the list gives each trial's time, and says what's missing" {
  (graze, allowed) = each((20, ["9.75", "10", "3"]), (68, ["3", "3", "3"]))

  // Overnight, 68 fades to 52.
  tab = on_shore(save: Bond { habits: Habits { approach: 59, stand: 60, graze } })
  tab.press("t")
  expect can_start(tab) == [false, false, false]
  expect tab.texts(css(".missing"))[1] == "Come within 4 meters of it."
  tab.press("escape")
  walk_up(tab)
  tab.click("Trial")
  expect can_start(tab) == [false, true, false]
  expect tab.texts(css(".times")) == allowed.map(time => "Allowed: {time} s · Not yet passed")
  expect tab.texts(css(".missing"))
    == ["It opens when Approach reaches 60.", "It opens when Accept the brush reaches 60."]
}

test "the evening waits for the list, which lets go of a held key" {
  tab = on_shore(save: schooled_save)
  tab.key_down("right")
  tab.press("t")
  wait(3s)
  tab.click("Close")
  wait(500ms)
  expect tab.has_text(css(".progress header"), " 70s of light") and meters_apart(tab) == 7
}

test "one thumb can open the list while the other is walking" {
  tab = on_shore(save: schooled_save)
  tab.finger_down(css("#stage"), 600.0, 400.0)
  tab.finger_down("Trial", 10.0, 10.0, finger: 2)
  tab.finger_up(finger: 2)
  tab.finger_up()
  expect tab.is_visible("Three trials")
}

test "the attention runs down, and a failed trial can be tried again at once" {
  tab = on_shore(save: Bond { trust: 40, habits: Habits { stand: 60, graze: 0, shy: 0, rear: 28 } })
  walk_up(tab)
  start_trial(tab, "Stay")
  expect tab.texts(role(:timer)) == ["Attention 9.5 s"]
  wait(2s)
  tab.press("t")
  expect tab.texts(role(:timer)) == ["Attention 7.5 s"] and not tab.is_visible("Three trials")
  wait(7500ms)
  expect advice(tab).starts_with("Failed: its attention ran out, and it turned to rearing.")
  expect scene(tab).ends_with("rearing.") and progress(tab) == ["40", "20", "60", "15"]
  tab.press("t")
  expect can_start(tab) == [false, true, false]
}

test "a pass earns trust at once, and its time outlasts a reload" {
  set_time_limit(2m)
  tab = on_shore(save: schooled_save)
  walk_up(tab)
  start_trial(tab, "Lead")
  tab.press("1")
  tab.key_down("left")
  expect becomes_true(20s, () => scene(tab) == "The kelpie has become an otter.")
  expect progress(tab) == ["65", "100", "100", "100"]
  time = advice(tab).words().list()[4]
  tab.reload()
  tab.click("Go down to the shore")
  tab.press("t")
  expect tab.texts(css(".times"))[0] == "Allowed: 20 s · Best: {time} s"
  expect tab.texts(css(".missing"))[0] == "The kelpie has to be ashore, and at work."
}
