// Whole games, played by trainers of different skill.
import ./attempts
import ./evening { Evening }
import ./player { Intent }
import ./steps { Step }
import ./vector { Vector, xy }

// A careful trainer rewards the lessons, and a careless one rewards the vices. A timid one is
// careful, but never asks for a trial.
type Trainer = careful | timid | careless

// Keeps a working distance, and looks away once the kelpie does what's wanted.
fn next_move(trainer: Trainer, now: Evening) -> Intent {
  if now.phase is :on_trial(step, _) { return trial_move(step, now) }
  holds_brush = now.bond.allows_brush() and now.bond.habits.has_learned(:approach)
  error = now.kelpie.distance_to(now.player) - (if holds_brush { 2.2 } else { 4.0 })
  toward = now.kelpie.position - now.player.position
  is_wanted = now.kelpie.behavior.is_lesson == (trainer != :careless)

  // Stepping back is a release too, so it has to wait for the right moment.
  direction = if error > 0.3 or (error < -0.3 and is_wanted) { toward * error } else { Vector {} }
  is_looking = not (is_wanted and now.tension.is_ready())
  Intent { direction, pace: if error > 2.0 { :walk } else { :creep }, is_looking, holds_brush }
}

fn trial_move(step: Step, now: Evening) -> Intent {
  toward = now.kelpie.position - now.player.position
  to_mark = step.mark(now.kelpie, now.player) - now.player.position
  way = if step is :lead(_, along) { along } else { to_mark.x.sign() }
  direction = match step {
    :brush(_, _) => if toward.length() > 2.5 { toward } else { Vector {} }
    :retreat(_, _) => to_mark
    _ if toward.x * way > 0.0 =>
      toward + xy(way, if now.kelpie.position.y < 2.15 { 2.5 } else { -2.5 })
    :lead(_, _) => if toward.length() < 3.5 { xy(way, 0.0) } else { Vector {} }
    else => to_mark
  }

  Intent { direction, holds_brush: step.trial() == :groom }
}

fn play_evening(trainer: Trainer, bond: Bond, seed: Int) -> Bond {
  var now = Evening.begin(bond, seed)
  while now.phase is not :over(_) {
    for trial in Trial.all {
      is_ready = now.bond.habits.has_learned(trial.lesson) and not now.bond.has_passed(trial)
      if trainer == :careful and is_ready { attempts.start(edit now, trial) }
    }

    _ = now.advance(next_move(trainer, now), 50)
    if copy now.phase is :offering(offer) { rides.answer(edit now, offer.warnings() < 2) }
    rides.carry_on(edit now)
  }

  now.bond
}

fn play_game(trainer: Trainer, seed: Int) -> Bond {
  var bond = Bond {}
  while not bond.has_crossed and bond.evenings < 12 {
    bond = play_evening(trainer, bond, seed * 100 + Int(bond.evenings))
  }

  bond
}

test "a careful trainer crosses the loch dry, but it takes many evenings" {
  games = List.filled_by(8, seed => play_game(:careful, seed))
  for bond in games {
    expect bond.has_crossed and bond.evenings >= 4
    expect bond.soakings == 0 and bond.offers_read_right == bond.offers
  }

  expect games.count(bond => bond.evenings >= 5) >= 7
}

test "a trainer who never asks for a trial teaches it everything, and never crosses" {
  bond = play_game(:timid, each(0..2))
  expect bond.is_schooled() and not bond.has_crossed
}

test "a trainer with bad timing teaches only vices" {
  bond = play_game(:careless, each(0..2))
  expect bond.habits.approach == 20 and bond.habits.stand == 20 and not bond.has_crossed
  expect bond.habits.graze > 50
}
