// These groom the kelpie on the page, and look for its ribbon on the canvas.
import test_tabs { BoundingBox, BrowserTab, becomes_true, css, role, wait }
import ./helpers {
  advice, await_offer, brush_save, dock_top, go_to_shore, hold_key, on_shore, open_game, pass_groom,
  progress, scene, signs_shown, start_trial, store_save, walk_while,
}
import ./pixels { is_ribbon }
import ./rules/bond { Bond }
import ./rules/habits { Habits }

with test_tabs

const plait_words = "The kelpie's tail is plaited, and tied with a red ribbon."

// Whether the ribbon is anywhere on the kelpie's side of the window, above that row. If it is, it
// has to be at least five pixels across, with nothing on the page in front of it.
fn shows_ribbon(tab: BrowserTab, side: Str, above: Int = 170) -> Bool {
  half = tab.bounding_box(css("#stage")).width / 2.0
  for y in reverse 80..above by 3 {
    for out in 0..half.to_int_clamped() - 5 by 5 {
      x = if side == "left" { half - F64(out) } else { half + F64(out) }
      if not [x, x + 4.0].all(at => is_ribbon(tab.color_at(css("#stage"), at, F64(y)))) { continue }
      around = BoundingBox { x: x - 8.0, y: F64(y) - 8.0, width: 20.0, height: 16.0 }
      expect not tab.bounding_boxes(css("main :not(#stage)")).any(cover => cover.overlaps(around))
      return true
    }
  }

  false
}

// The picture and its description have to agree.
fn is_plaited(tab: BrowserTab, side: Str = "right") -> Bool {
  is_told = scene(tab).ends_with(plait_words)
  expect shows_ribbon(tab, side) == is_told
  is_told
}

test "after the seal its ribbon is in plain sight, facing either way, in the smallest windows" {
  set_time_limit(5m)
  side = each("right", "left")
  tab = open_game(save: brush_save, window: (320, 320))
  tab.click("Go down to the shore")

  // If the player strides off to the right, it comes ashore on their left.
  if side == "left" {
    tab.press("3")
    hold_key(tab, "right", 5s)
    tab.press("2")
  }

  expect becomes_true(10s, () => scene(tab).contains("to your {side},"))
  expect not is_plaited(tab, side: side)
  pass_groom(tab)
  expect not is_plaited(tab, side: side)
  wait(3s)
  for width in [320, 640] {
    tab.resize(width, 320)
    wait(250ms)
    expect is_plaited(tab, side: side)
  }

  tab.resize(800, 600)
  expect progress(tab) == ["65", "20", "85", "85"]
  tab.reload()
  tab.resize(320, 320)
  go_to_shore(tab)
  expect not is_plaited(tab)
}

test "on a narrow phone, the ribbon is in plain sight once the horse is back" {
  set_time_limit(3m)
  tab = on_shore(save: brush_save, window: (320, 568), has_touch_screen: true)
  pass_groom(tab)
  wait(3250ms)
  expect scene(tab).ends_with(plait_words)

  // The lowest bow is the one that's found, so this would catch it behind the controls.
  expect shows_ribbon(tab, "right", above: dock_top(tab).to_int_clamped() + 20)
}

test "the otter has no ribbon, the horse that follows has, and a bolt shakes it out" {
  set_time_limit(5m)
  habits = Habits { approach: 100, stand: 85, accept_brush: 85 }
  tab = on_shore(save: Bond { trust: 60, habits }, window: (320, 320))
  pass_groom(tab)
  wait(3s)
  start_trial(tab, "Lead")
  expect is_plaited(tab)
  tab.press("1")
  walk_while(tab, "left", () => scene(tab).contains("next mark"))
  expect scene(tab) == "The kelpie has become an otter." and not is_plaited(tab)
  wait(3s)
  expect is_plaited(tab)

  tab.press("space")
  tab.press("3")
  walk_while(tab, "right", () => scene(tab).contains("meters"))
  expect advice(tab).starts_with("That was too much.") and not is_plaited(tab)
  expect becomes_true(15s, () => scene(tab).contains("meters"))
  expect not is_plaited(tab)
}

test "the ribbon still shows on a rearing kelpie, under long advice in the smallest window" {
  set_time_limit(5m)
  tab = on_shore(
    save: Bond { trust: 95, habits: Habits { stand: 85, accept_brush: 85, rear: 60 } },
    window: (320, 320),
  )
  pass_groom(tab)
  wait(3s)
  start_trial(tab, "Stay")
  tab.press("space")
  expect becomes_true(20s, () => advice(tab).starts_with("Failed: its attention ran out"))
  wait(2s)
  expect advice(tab).ends_with("would reward it for rearing.")
  expect shows_ribbon(tab, "right", above: 140)
}

fn noted_tails(tab: BrowserTab) -> List<Text> {
  tab.click("Notebook")
  tab.click(role(:tab, "Signs"))
  expect is_ribbon(tab.color_at(css("[aria-label=Tail] canvas"), 45.0, 59.0))
  tab.texts(css("[aria-label=Tail] h3"))
}

test "it gives an honest ride plaited, and the card and the notebook picture the plait" {
  set_time_limit(5m)
  tab = open_game(window: (320, 320))

  // The third throw of the dice gives the offer that this needs, on a first evening.
  for _ in 0..2 {
    tab.click("Go down to the shore")
    tab.reload()
  }

  store_save(tab, Bond { ..brush_save, trust: 95 })
  go_to_shore(tab)
  pass_groom(tab)
  await_offer(tab)
  shown: List<Text> = ["Ears pricked", "Tail plaited", "Standing square"]
  expect signs_shown(tab) == shown
  tab.click("Climb on")
  wait(1s)
  expect scene(tab).starts_with("You are riding the kelpie.") and is_plaited(tab)

  expect becomes_true(10s, () => tab.is_visible("An honest ride"))
  tab.resize(800, 600)
  wait(1s)
  expect tab.texts(css(".sign h3")) == shown and tab.count(css(".ominous")) == 0
  expect tab.texts(css(".sign p"))[1] == "Neat and still. That's your own work."
  expect tab.has_text(css(".reckoning"), "It showed no warnings.")
  expect is_ribbon(tab.color_at(css(".sign:nth-child(2) canvas"), 45.0, 59.0))
  expect noted_tails(tab) == ["Tail plaited"]
  tab.reload()
  expect noted_tails(tab) == ["Tail plaited"]
}
