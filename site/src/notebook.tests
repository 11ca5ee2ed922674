import test_tabs { BrowserTab, css, role, wait }
import ./helpers {
  await_offer, go_to_shore, on_shore, open_game, scene, signs_shown, start_trial, walk_up,
}
import ./pixels { is_coat }
import ./rules/bond { Bond }
import ./rules/habits { Habits }

with test_tabs

// This is written out, so that the names in a save are tested too.
const saved_game = `{"evenings":4,"trust":41,"offers":7,"offers_read_right":5,"soakings":1,`
  + `"known_signs":["tail_loose","ears_pinned"],"best_times":{"lead":9020,"groom":12460},`
  + `"habits":{"approach":81,"stand":62,"accept_brush":15,"graze":33,"shy":24,"rear":12}}`

fn open_at(title: Str) -> BrowserTab {
  tab = open_game()
  tab.store(:local, "kelpie", saved_game)
  tab.click("Notebook")
  tab.click(role(:tab, title))
  tab
}

test "the notebook explains only the signs that have been seen" {
  tab = open_at("Signs")
  expect tab.texts(css(".sign h3")) == ["Ears pinned", "Tail loose"]
  expect tab.texts(css(".sign small")) == ["Warning", "Good sign"]
  expect tab.count(css(".unknown")) == 11 and tab.screen().contains("noted 2 of its 13 signs")
}

test "a save from before the plait keeps its twelve signs, and has a thirteenth to find" {
  tab = open_game()
  tab.store(
    :local,
    "kelpie",
    `{"evenings":6,"trust":70,"best_times":{"groom":9000},"known_signs":[`
      + `"ears_pricked","ears_lolling","ears_pinned","ears_flicking",`
      + `"tail_loose","tail_carried","tail_lashing","tail_clamped",`
      + `"weight_square","weight_resting","weight_coiled","weight_tipping"]}`,
  )
  tab.reload()
  go_to_shore(tab)
  expect not scene(tab).contains("plait")
  tab.click("Notebook")
  tab.click(role(:tab, "Signs"))
  expect tab.screen().contains("You've noted 12 of its 13 signs.")
  expect tab.count(css(".sign h3")) == 12
    and tab.texts(css(".unknown p")) == ["Tail: not yet noted"]
}

test "the notebook pictures only the shapes that have been seen, with their best times" {
  tab = open_at("Shapes")
  expect tab.texts(css(".sign h3")) == ["It became an otter", "It became a seal"]
  expect tab.texts(css(".sign p"))
    == ["Best time: 9.0 seconds", "Stay: not yet passed", "Best time: 12.5 seconds"]
  expect is_coat(tab.color_at(css(".sign:first-child canvas"), 48.0, 47.0))
  tab.resize(320, 320)
  expect not tab.overflows_horizontally(css(".notebook"))
}

test "the notebook has every habit, and the tally" {
  tab = open_at("Habits")
  expect tab.texts(css(".strengths dd")) == ["41", "81", "62", "15", "33", "24", "12"]
  expect tab.texts(css(".reached dt")) == ["Approach"]
  expect tab.texts(css(".vice dt")) == ["Ignore you", "Shy away", "Rear"]
  expect tab.texts(css(".tally li"))
    == ["Evenings on the shore: 4", "Offers read rightly: 5 of 7", "Soakings: 1"]
}

test "starting over asks first, and lasts" {
  tab = open_at("Habits")
  tab.click("Start over")
  tab.click("Cancel")
  expect tab.is_visible("Soakings: 1")
  tab.click("Start over")
  tab.click("Let it go")
  tab.reload()
  expect tab.is_visible("It will offer you a ride. Look it over first.")
  tab.click("Notebook")
  tab.click(role(:tab, "Shapes"))
  expect tab.count(css(".unknown")) == 3
}

test "the evening waits for the notebook, which lets go of a held key" {
  tab = on_shore()
  tab.press("3")
  tab.key_down("right")
  tab.click("Notebook")
  wait(3s)
  tab.press("escape")
  wait(500ms)
  expect tab.has_text(css(".progress header"), " 70s of light") and scene(tab).contains(" 7 meters")
}

test "it opens at the signs during an offer, which can't be answered from inside it" {
  set_time_limit(2m)
  tab = on_shore(save: Bond { trust: 10 })
  tab.click("Notebook")
  expect tab.texts(css("[aria-selected=true]")) == ["How to play"]
  tab.click("Close")
  await_offer(tab)
  shown = signs_shown(tab)
  wait(500ms)
  tab.click("Notebook")
  expect tab.texts(css("[aria-selected=true]")) == ["Signs"]
  tab.press("y")
  tab.click("Close")
  wait(250ms)
  expect tab.is_enabled("Climb on") and signs_shown(tab) == shown
}

test "a trial's time waits for the notebook" {
  set_time_limit(2m)
  tab = on_shore(save: Bond { trust: 60, habits: Habits { stand: 80 } })
  walk_up(tab)
  start_trial(tab, "Stay")
  expect tab.texts(role(:timer)) == ["Attention 15.0 s"]
  wait(2s)
  tab.click("Notebook")
  wait(20s)
  tab.click("Close")
  expect tab.texts(role(:timer)) == ["Attention 13.0 s"]
  wait(1s)
  expect tab.texts(role(:timer)) == ["Attention 12.0 s"]
}
