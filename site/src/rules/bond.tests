// Whole games, played by trainers of different skill.
import ./evening { Evening }
import ./player { Intent }
import ./vector { Vector }

// A careful trainer rewards the lessons, and a careless one rewards the vices.
type Trainer = careful | careless

// Keeps a working distance, and looks away once the kelpie does what's wanted.
fn next_move(trainer: Trainer, now: Evening) -> Intent {
  holds_brush = now.bond.allows_brush() and now.bond.habits.has_learned(:approach)
  error = now.kelpie.distance_to(now.player) - (if holds_brush { 2.2 } else { 4.0 })
  toward = now.kelpie.position - now.player.position
  is_wanted = now.kelpie.behavior.is_lesson == (trainer == :careful)

  // Stepping back is a release too, so it has to wait for the right moment.
  direction = if error > 0.3 or (error < -0.3 and is_wanted) { toward * error } else { Vector {} }
  is_looking = not (is_wanted and now.tension.is_ready())
  Intent { direction, pace: if error > 2.0 { :walk } else { :creep }, is_looking, holds_brush }
}

fn play_evening(trainer: Trainer, bond: Bond, seed: Int) -> Bond {
  var now = Evening.begin(bond, seed)
  while now.phase is not :over(_) {
    _ = now.advance(next_move(trainer, now), 50)
    if copy now.phase is :offering(offer) { rides.answer(edit now, offer.warnings() < 2) }
    rides.carry_on(edit now)
  }

  now.bond
}

fn play_game(trainer: Trainer, seed: Int) -> Bond {
  var bond = Bond {}
  while not bond.has_crossed and bond.evenings < 12 {
    bond = play_evening(trainer, bond, seed * 100 + Int(bond.evenings))
  }

  bond
}

test "a careful trainer crosses the loch dry, but it takes many evenings" {
  bond = play_game(:careful, each(0..8))
  expect bond.has_crossed and bond.evenings >= 5
  expect bond.soakings == 0 and bond.offers_read_right == bond.offers
}

test "a trainer with bad timing teaches only vices" {
  bond = play_game(:careless, each(0..2))
  expect bond.habits.approach == 20 and bond.habits.stand == 20 and not bond.has_crossed
  expect bond.habits.graze > 50
}
