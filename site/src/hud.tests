import test_tabs { becomes_true, css, wait }
import ./helpers { advice, on_shore, open_game, press_on_it, progress, scene, start_trial, walk_up }
import ./rules/bond { Bond }
import ./rules/habits { Habits }

with test_tabs

test "doing as the advice says teaches the lesson that it names" {
  tab = on_shore()
  expect tab.texts(css(".progress dt")) == ["Trust", "Approach", "Stand", "Accept the brush"]
  expect progress(tab) == ["0", "20", "20", "15"]
  press_on_it(tab)
  expect becomes_true(
    20s,
    () => advice(tab) == "Now! Back away or look away while it's coming closer.",
  )
  tab.key_down(each("left", "space"))
  wait(500ms)
  expect advice(tab) == "Well timed. You eased off while it was coming closer."
  expect progress(tab) == ["1", "28", "20", "15"]
}

test "at the end of the beach, the advice gives a way to ease off that works there" {
  set_time_limit(2m)
  tab = open_game(save: Bond {
    trust: 60,
    habits: Habits { approach: 100, stand: 85, graze: 0, shy: 0 },
  })

  tab.click("Go down to the shore")
  tab.press("b")
  tab.press("3")
  tab.key_down("left")
  expect becomes_true(
    30s,
    () => advice(tab) == "You're out of room. Go round the kelpie, into the open.",
  )
  tab.press("space")
  wait(250ms)
  expect advice(tab) == "Now! You're out of room, so look away while it's leaning into the brush."
  expect progress(tab) == ["60", "100", "85", "15"]
  tab.press("space")
  wait(250ms)
  expect progress(tab) == ["61", "100", "85", "23"]
}

test "the gauge shows the pressure, and a charge sends the kelpie bolting" {
  tab = on_shore()
  expect tab.attribute(css(".gauge"), "aria-valuenow") == "4"
  tab.press("space")
  wait(250ms)
  expect tab.attribute(css(".gauge"), "aria-valuenow") == "16"
  tab.press("3")
  tab.key_down("right")
  expect becomes_true(5s, () => scene(tab) == "The kelpie is going into the loch.")
  expect tab.has_text(css(".progress header"), "It's stormy")
}

test "the panels fit a small phone, and keep clear of each other" {
  tab = open_game(
    save: Bond { evenings: 9, trust: 100, habits: Habits { stand: 80 } },
    window: (340, 640),
  )
  tab.click("Go down to the shore")
  for panel in [css(".dock"), css(".progress")] {
    box = tab.bounding_box(panel)
    expect box.x >= 0.0 and box.x + box.width <= 340.0 and not tab.overflows_horizontally(panel)
    expect not box.overlaps(tab.bounding_box(css(".tools")))
  }
}

test "in a short window, the panel folds to the trust and the light, and one tap shows the rest" {
  tab = open_game(save: Bond { evenings: 11, trust: 30 }, window: (each(320, 640), 320))
  tab.click("Go down to the shore")
  expect progress(tab) == ["30"] and tab.has_text(css(".progress header"), " 70s of light")
  expect not tab.is_visible("Teach it to approach, and to stand.")
  expect not tab.bounding_box(css(".progress header")).overlaps(tab.bounding_box(css(".fold")))
  tab.tap("Lessons and goal")
  expect progress(tab) == ["30", "20", "20", "15"]
  expect tab.is_visible("Teach it to approach, and to stand.")

  // It folds again under one thumb while the other is walking.
  wait(500ms)
  tab.finger_down(css("#stage"), 100.0, 180.0)
  tab.finger_down("Lessons and goal", 10.0, 10.0, finger: 2)
  tab.finger_up(finger: 2)
  expect progress(tab) == ["30"]
  tab.resize(640, 441)
  expect progress(tab) == ["30", "20", "20", "15"] and not tab.is_visible("Lessons and goal")
}

test "in a short window, the panel folds by itself for as long as a failure's reason is told" {
  set_time_limit(2m)
  save = Bond { trust: 60, habits: Habits { stand: 60, graze: 100 } }
  tab = on_shore(save: save, window: (320, 320), has_touch_screen: true)
  walk_up(tab)
  start_trial(tab, "Stay")
  tab.click("Lessons and goal")
  expect progress(tab).size == 4
  expect becomes_true(4s, () => advice(tab).starts_with("Failed"))
  expect progress(tab) == ["60"]
  expect becomes_true(5s, () => not advice(tab).starts_with("Failed"))
  expect progress(tab).size == 4
}

test "the bars and the gauge are drawn to their figures" {
  tab = on_shore(save: Bond { trust: 30, habits: Habits { approach: 60 } })
  wait(250ms)
  track = tab.bounding_boxes(css(".track"))[0].width
  expect tab.bounding_boxes(css(".fill")).map(box => percent(box.width, track)) == [30, 60, 20, 15]
  gauge = tab.bounding_box(css(".gauge")).width
  expect tab.bounding_boxes(css(".gauge span")).map(box => percent(box.width, gauge))
    == [30, 36, 34]
  expect tab.attribute(css(".gauge i"), "style") == "left: 4%;"
}

fn percent(part: F64, whole: F64) -> Int { (100.0 * part / whole).round().to_int_clamped() }

test "a save from before the trials keeps its figures, and the panel shows each trial once passed" {
  // These are written out, since an old save lacks fields that today's would have.
  (save, passed, goal) = each(
    (
      `{"evenings":8,"trust":90,"habits":{"approach":100,"stand":100,"accept_brush":100}}`,
      "",
      "Press Trial, and pass Lead.",
    ),
    (
      `{"evenings":8,"trust":90,"habits":{"approach":100,"stand":100,"accept_brush":100},"has_crossed":true}`,
      "",
      "You have crossed the loch. To cross again, pass its three trials.",
    ),
    (
      `{"evenings":8,"trust":90,"habits":{"approach":100,"stand":100,"accept_brush":100},"best_times":{"lead":9000,"groom":9000}}`,
      "Lead passed; Groom passed",
      "Press Trial, and pass Stay.",
    ),
  )

  tab = open_game()
  tab.store(:local, "kelpie", save)
  tab.click("Go down to the shore")
  expect progress(tab) == ["90", "100", "100", "100"] and tab.is_visible(goal)
  expect tab.count(css(".passes li")) == 3
  expect tab.texts(css(".passed")).join("; ") == passed
}
