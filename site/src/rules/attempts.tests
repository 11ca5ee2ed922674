import math
import ./bond { Bond }
import ./fixtures { at_work, run, started }
import ./habits { Habits }
import ./player { Intent }
import ./trials { BestTimes }
import ./vector { xy }

const leftward = xy(-1.0, 0.0)
const creep_left = Intent { direction: leftward, pace: :creep }
const brush = Intent { holds_brush: true }

// The player is `gap` meters to the left of the kelpie, which is grazing with its back to them.
fn behind_it(bond: Bond, kelpie_at: Vector, gap: F64) -> Evening {
  player_at = kelpie_at - xy(gap, 0.0)
  var evening =
    at_work(:graze, bond: bond, mood: :curious, kelpie_at: kelpie_at, player_at: player_at)
  evening.kelpie.facing = 1.0
  evening
}

// Plays until the trial is over, and returns how long that took.
fn play_out(edit evening: Evening, choose: fn(Evening) -> Intent) -> Int {
  from_ms = copy evening.elapsed_ms
  while evening.phase is :on_trial(_, _) { _ = evening.advance(choose(evening), 20) }
  evening.elapsed_ms - from_ms
}

test "a trial starts only if it's open, and the kelpie is calm, near and not far from the middle" {
  bond = Bond { habits: Habits { approach: 59, stand: 60 } }
  ready = behind_it(bond, xy(-7.0, 2.0), 4.0)
  expect Trial.all.map(trial => obstacles(ready, trial)) == [[:not_open], [], [:not_open]]
  expect started(:stay, ready).kelpie.facing == -1.0
  expect started(:stay, ready).kelpie.behavior == :stand

  (before, obstacle) = each(
    (behind_it(bond, xy(-7.5, 2.0), 3.0), Obstacle.off_middle),
    (behind_it(bond, xy(0.0, 2.0), 4.5), Obstacle.too_far),
    (Evening { ..ready, tension: Tension { pressure: 59 } }, Obstacle.afraid),
    (Evening { ..ready, phase: :arriving }, Obstacle.not_at_work),
    (started(:stay, ready), Obstacle.not_at_work),
  )

  var after = copy before
  start(edit after, :stay)
  expect obstacles(before, :stay) == [obstacle] and after.phase == before.phase
}

fn before_lead(graze: habits.Strength = 20) -> Evening {
  behind_it(Bond { trust: 40, habits: Habits { approach: 80, graze } }, xy(2.0, 2.0), 2.5)
}

test "creeping passes Lead in 12.5 seconds, and the light and the player wait for the otter" {
  var evening = started(:lead, before_lead())
  expect evening.phase == :on_trial(:lead(-6.0, -1.0), 0)
  ms = play_out(edit evening, _ => creep_left)
  expect 12_500 <= ms <= 12_520 and evening.phase == :shifted(:lead, u32(ms))
  expect evening.bond
    == Bond { ..before_lead().bond, trust: 45, best_times: BestTimes { lead: u32(ms) } }

  place = copy evening.player.position
  run(edit evening, creep_left, 2980)
  expect evening.phase is :shifted(_, _)
  run(edit evening, creep_left, 20)
  expect evening.phase == :working and evening.elapsed_ms == ms and evening.player.position == place
}

test "a second pass, in 9 seconds, sets the time and earns nothing" {
  var evening = started(:lead, before_lead())
  evening.bond.pass(:lead, 12_500)
  run(edit evening, Intent { is_looking: true }, 1000)
  run(edit evening, Intent { direction: leftward }, 4000)
  _ = play_out(edit evening, _ => creep_left)
  expect evening.bond.trust == 45 and evening.bond.best_times.lead is some(9000..=9020)
}

test "when its attention runs out it turns to its strongest vice, and can be asked again at once" {
  var evening = started(:lead, before_lead(graze: 44))
  expect play_out(edit evening, _ => creep_left) == 9000
  expect evening.failure == :distracted(:graze) and evening.bond == before_lead(graze: 44).bond
  run(edit evening, Intent {}, 2000)
  expect evening.kelpie.behavior == :graze and obstacles(evening, :lead) == []
}

test "it isn't led by someone who looks at it, and loses someone who never slows down" {
  var watched = started(:lead, before_lead()), outpaced = started(:lead, before_lead())
  expect play_out(edit watched, _ => Intent { ..creep_left, is_looking: true }) == 15_000
  expect watched.kelpie.position == xy(2.0, 2.0)
  expect play_out(edit outpaced, _ => Intent { direction: leftward }) == 15_000
  expect (outpaced.kelpie.position.x + 3.0).abs() < 0.1
}

fn before_stay() -> Evening {
  behind_it(Bond { trust: 30, habits: Habits { stand: 80 } }, xy(0.0, 1.0), 3.0)
}

// Walks round on the landward side, 2.5 meters from the kelpie, until the step changes.
fn walk_round(edit evening: Evening, to_x: F64) {
  :on_trial(step, _) = copy evening.phase else panic("There's no trial.")
  for corner in 1..=8 {
    angle = F64(corner) * math.tau / 16.0
    place = if corner == 8 {
      xy(to_x, 1.0)
    } else {
      xy(-2.5 * to_x.sign() * angle.cos(), 1.0 + 2.5 * angle.sin())
    }

    while (place - evening.player.position).length() > 0.05 {
      if not (evening.phase is :on_trial(now, _) and now == step) { return }
      run(edit evening, Intent { direction: place - evening.player.position }, 20)
    }
  }
}

test "walking round it and back passes Stay" {
  var evening = started(:stay, before_stay())
  walk_round(edit evening, 3.0)
  expect evening.phase is :on_trial(:come_back, _) and evening.kelpie.facing == -1.0
  walk_round(edit evening, -3.0)
  expect evening.phase is :shifted(:stay, _) and evening.bond.trust == 35
}

test "a look from close behind fails Stay at once, and costs no trust" {
  var evening = started(:stay, before_stay())
  walk_round(edit evening, 1.8)
  evening.player.position = xy(1.8, 1.0)
  expect play_out(edit evening, _ => Intent { is_looking: true }) == 20
  expect evening.tension.pressure == 73 and evening.tolerance() == 68 and evening.failure == :fear
  run(edit evening, Intent {}, 1000)
  expect evening.bond == before_stay().bond and evening.mood == :curious
}

fn before_groom() -> Evening {
  behind_it(Bond { trust: 60, habits: Habits { stand: 85, accept_brush: 85 } }, xy(0.0, 2.0), 2.4)
}

// The player starts on the kelpie's left, and the kelpie in the beach's middle.
fn pass_groom(edit evening: Evening) {
  start(edit evening, :groom)
  expect evening.phase is :on_trial(_, 0)
  for retreat in 1..=3 {
    while evening.player.position.x < -2.4 {
      run(edit evening, Intent { ..brush, direction: xy(1.0, 0.0) }, 20)
    }

    while evening.phase is :on_trial(:brush(_, _), _) { run(edit evening, brush, 20) }
    run(edit evening, Intent { ..brush, direction: leftward }, 620)
    expect (evening.phase is :shifted(:groom, _)) == (retreat == 3)
  }
}

test "three retreats pass Groom" {
  var evening = before_groom()
  pass_groom(edit evening)
  expect evening.bond.habits == before_groom().bond.habits and evening.lessons == []
}

test "staying put at the first toss fails Groom 3.5 seconds in" {
  var evening = started(:groom, before_groom())
  expect play_out(edit evening, _ => brush) == 3500 and evening.failure == :too_slow
}

test "a trial drops a hold, and an offer that falls due waits until it's a horse again" {
  var evening = Evening { ..before_lead(), elapsed_ms: 18_000 }
  evening.kelpie.behavior = :stand
  run(edit evening, Intent { is_looking: true }, 2000)
  expect evening.tension.is_ready()
  start(edit evening, :lead)
  _ = play_out(edit evening, _ => creep_left)
  run(edit evening, creep_left, 2980)
  expect evening.phase is :shifted(:lead, _) and evening.elapsed_ms > 32_000
  run(edit evening, Intent {}, 3000)
  expect evening.phase is :offering(_) and evening.lessons == []
}

test "fear, the dark and a lapse of attention each fail a trial in its very last moment" {
  (spent_ms, elapsed_ms, intent, failure) = each<(Int, Int, Intent, Failure?)>(
    (14_980, 69_979, Intent {}, none),
    (14_981, 20_000, Intent {}, :distracted(:graze)),
    (5000, 69_980, Intent {}, :dark),
    (5000, 20_000, Intent { direction: xy(1.0, 0.0), pace: :stride, is_looking: true }, :fear),
  )

  var evening = Evening {
    ..started(:stay, before_stay()),
    phase: :on_trial(:come_back, spent_ms),
    elapsed_ms,
  }

  _ = evening.advance(intent, 20)
  expect evening.failure == failure and evening.bond.has_passed(:stay) == (failure is none)
  expect (evening.phase == :leaving) == (failure == :dark)
}

test "if several things fail a trial at once, the reason is fear, and failing that the dark" {
  charge = Intent { direction: xy(1.0, 0.0), pace: :stride, is_looking: true }
  (intent, failure) = each((charge, Failure.fear), (Intent {}, Failure.dark))
  var evening = Evening {
    ..started(:stay, before_stay()),
    phase: :on_trial(:go_behind, 14_990),
    elapsed_ms: 69_990,
  }

  _ = evening.advance(intent, 20)
  expect evening.failure == failure
}

test "after a failure, an offer that's due waits three seconds" {
  var evening = Evening { ..started(:stay, before_stay()), elapsed_ms: 20_000 }
  _ = play_out(edit evening, _ => Intent {})
  run(edit evening, Intent {}, 2980)
  expect evening.phase == :working
  run(edit evening, Intent {}, 20)
  expect evening.phase is :sidling(_)
}

test "a charge in a trial fails it, and then sends the kelpie bolting as ever" {
  var evening = started(:stay, before_stay())
  run(edit evening, Intent { direction: xy(1.0, 0.0), pace: :stride, is_looking: true }, 1000)
  expect evening.failure == :fear and evening.phase == :bolting and evening.bond.trust == 25
}

// It has passed Groom for the first time, and is a horse again, three meters from the player.
fn plaited() -> Evening {
  var evening = before_groom()
  pass_groom(edit evening)
  run(edit evening, Intent {}, 3000)
  expect evening.phase == :working and evening.is_plaited
  evening
}

test "a pass of Groom plaits its tail, and earns no more than it did" {
  expect not before_groom().is_plaited
  evening = plaited()
  expect evening.bond.trust == 65 and evening.mood == :curious
  expect evening.bond.habits == before_groom().bond.habits
}

test "failing Groom neither makes a plait nor undoes one" {
  is_plaited = each(false, true)
  var evening = started(:groom, Evening { ..before_groom(), is_plaited })
  _ = play_out(edit evening, _ => brush)
  expect evening.failure == :too_slow and evening.is_plaited == is_plaited
}

test "passing Lead or Stay makes no plait" {
  var led = started(:lead, before_lead()), stayed = started(:stay, before_stay())
  _ = play_out(edit led, _ => creep_left)
  walk_round(edit stayed, 3.0)
  walk_round(edit stayed, -3.0)
  expect led.phase is :shifted(:lead, _) and not led.is_plaited
  expect stayed.phase is :shifted(:stay, _) and not stayed.is_plaited
}

test "a plaited kelpie learns as much from a release" {
  var evening = plaited()
  evening.kelpie.bout_left_ms = 3000
  run(edit evening, Intent { is_looking: true }, 2000)
  run(edit evening, Intent {}, 20)
  expect evening.bond.habits == Habits { stand: 93, accept_brush: 85 } and evening.is_plaited
}

test "the plait outlasts a failed Stay, and a pass of Lead with its otter" {
  var evening = started(:stay, plaited())
  _ = play_out(edit evening, _ => Intent {})
  expect evening.failure == :distracted(:graze) and evening.is_plaited

  evening.bond.habits.approach = 100
  start(edit evening, :lead)
  _ = play_out(edit evening, _ => creep_left)
  expect evening.phase is :shifted(:lead, _)
  run(edit evening, Intent {}, 3000)
  expect evening.phase == :working and evening.is_plaited
}

test "a bolt shakes the plait out, at work or in a trial, and another pass puts it back" {
  var evening = each(plaited(), started(:stay, plaited()))
  while evening.phase != :bolting {
    expect evening.is_plaited
    run(edit evening, Intent { direction: xy(1.0, 0.0), pace: :stride, is_looking: true }, 20)
  }

  while evening.phase != :working {
    expect not evening.is_plaited
    run(edit evening, Intent {}, 20)
  }

  expect not evening.is_plaited and evening.bond.trust == 60
  evening.kelpie.position = before_groom().kelpie.position
  evening.player = before_groom().player
  pass_groom(edit evening)
  expect evening.is_plaited and evening.bond.trust == 60
}

test "it goes home plaited at dark, and comes ashore the next evening without" {
  var evening = Evening { ..plaited(), elapsed_ms: daylight_ms - 20 }
  run(edit evening, Intent {}, 20)
  expect evening.phase == :leaving
  run(edit evening, Intent {}, 6000)
  expect evening.phase == :over(none) and evening.is_plaited

  tomorrow = Evening.begin(evening.bond, 2)
  expect tomorrow.bond.has_passed(:groom) and not tomorrow.is_plaited
}
