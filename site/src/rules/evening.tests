import ./fixtures { Moves, at_work, intents, offset_at, play_on, run }
import ./habits { Habits }
import ./shore

const stare = Intent { is_looking: true }
const back_away = Intent { is_looking: true, direction: xy(-1.0, 0.0) }

test "backing away or looking away teaches whatever it was doing" {
  behavior: Behavior = each(:approach, :stand, :graze, :shy, :rear)
  var evening = at_work(behavior)
  run(edit evening, stare, 2000)
  expect evening.bond.habits == Habits {}
  run(edit evening, each(back_away, Intent {}), 1000)
  expect evening.lessons == [Lesson { behavior, gain: 8 }]
  expect evening.bond.trust == (if behavior.is_lesson { 21 } else { 20 })
}

test "a release in the last instant of a bout goes to that bout" {
  var evening = at_work(:rear)
  run(edit evening, stare, 2000)
  evening.kelpie.bout_left_ms = 1
  expect evening.advance(back_away, 20) == Lesson { behavior: :rear, gain: 8 }
  expect evening.kelpie.behavior != :rear
}

test "a late release does nothing for the behavior that has just ended" {
  var evening = at_work(:stand)
  run(edit evening, stare, 2000)
  evening.kelpie.behavior = :graze
  run(edit evening, back_away, 20)
  expect evening.bond.habits == Habits { graze: 28 }
}

test "six good releases sweeten its mood" {
  var evening = at_work(:stand)
  for _ in 0..6 {
    expect evening.mood == :impish
    run(edit evening, stare, 2000)
    run(edit evening, Intent {}, 100)
  }

  expect evening.mood == :curious and evening.taught(:stand) == 28 and evening.bond.trust == 25
}

test "a player who never eases off teaches nothing" (seed: u8) {
  var evening = Evening.begin(Bond {}, seed)
  run(edit evening, Intent { ..stare, direction: xy(1.0, 0.0) }, 6000)
  run(edit evening, stare, 20_000)
  expect evening.lessons == []
}

test "striding at it frightens it into the loch, and it comes back" {
  var evening = at_work(:stand)
  run(edit evening, Intent { ..stare, direction: xy(1.0, 0.0), pace: :stride }, 1000)
  expect evening.phase == :bolting and evening.mood == :stormy and evening.bond.trust == 15
  run(edit evening, Intent {}, 8000)
  expect evening.phase == :working and evening.lessons == []
}

test "the brush stays in its pocket until the kelpie has learned to stand" {
  stand: habits.Strength = each(79, 80)
  var evening = at_work(:stand, bond: Bond { habits: Habits { stand } })
  run(edit evening, Intent { holds_brush: true }, 20)
  expect evening.player.intent.holds_brush == (stand == 80)
}

test "it goes home at dark" {
  var evening = Evening { ..at_work(:stand), elapsed_ms: daylight_ms - 100 }
  run(edit evening, Intent {}, 100)
  expect evening.phase == :leaving
  run(edit evening, Intent {}, 5000)
  expect evening.phase is :over(_)
}

test "a held pressure teaches nothing until the very moment that it's eased" {
  var evening = at_work(:stand)
  for _ in 0..500 { expect evening.advance(stare, 20) is none }
  expect evening.advance(Intent {}, 20) == Lesson { behavior: :stand, gain: 8 }
}

fn after_moves(seed: u16, trust: temper.Trust, habits: Habits, moves: Moves) -> Evening {
  var evening = Evening.begin(Bond { evenings: 1, trust, habits }, seed)
  run(edit evening, Intent {}, 5000)
  for intent in intents(moves) { _ = play_on(edit evening, intent) }
  evening
}

test "whatever came before, a player who keeps still teaches nothing, and night falls" (
  seed: u16,
  trust: temper.Trust,
  habits: Habits,
  moves: Moves,
) {
  var evening = after_moves(seed, trust, habits, moves)
  still = Intent { ..evening.player.intent, direction: Vector {} }

  // Stopping may itself be a release.
  _ = play_on(edit evening, still)
  for _ in 0..6000 { expect play_on(edit evening, still) is none }
  expect evening.phase is :over(_)
}

test "whatever came before, a player who presses and then looks away teaches it something" (
  seed: u16,
  trust: temper.Trust,
  habits: Habits,
  moves: Moves,
) {
  var evening = after_moves(seed, trust, habits, moves)
  while not (evening.tension.is_ready() and evening.player.intent == stare) {
    expect evening.phase is not :over(_)
    toward = evening.kelpie.position - evening.player.position
    intent = if toward.length() > 4.5 { Intent { ..stare, direction: toward } } else { stare }
    _ = play_on(edit evening, intent)
  }

  doing = evening.kelpie.behavior
  expect play_on(edit evening, Intent {})?.behavior == doing
}

test "striding into it and being stopped by its body isn't easing off" {
  var evening = at_work(:rear)
  evening.player.position.x = -6.0
  run(edit evening, Intent { direction: xy(1.0, 0.0), pace: :stride }, 2500)
  expect evening.phase == :working and evening.kelpie.distance_to(evening.player) < 1.81
  expect evening.lessons == []
}

test "whatever came before, a player who keeps coming at it teaches nothing" (
  seed: u16,
  trust: temper.Trust,
  habits: Habits,
  moves: Moves,
  is_looking: Bool,
) {
  pace = each(pressure.Pace.all)
  var evening = after_moves(seed, trust, habits, moves)
  for moment in 0..400 {
    direction = evening.kelpie.position - evening.player.position
    stance = evening.kelpie.sense(evening.player)
    lesson = play_on(edit evening, Intent { direction, pace, is_looking })

    // The change from the last move may be a release, and so may leaving a place that worries it.
    if moment > 0 and not stance.is_behind and not stance.blocks_loch { expect lesson is none }
  }
}

test "at the end of the beach, it doesn't walk into the player to take the brush" {
  var evening = at_work(:accept_brush, bond: Bond { trust: 60, habits: Habits { stand: 80 } })
  evening.player.position.x = 8.1
  evening.kelpie.position.x = 10.0
  evening.kelpie.bout_left_ms = 3600
  run(edit evening, Intent { ..stare, holds_brush: true }, 3500)
  expect evening.phase == :working and evening.bond.trust == 60
  expect evening.kelpie.distance_to(evening.player) > 1.79
}

// Calls `check` after each moment of work. They start two meters apart, at `degrees` round the
// kelpie, which may be at any edge or corner of its range.
fn at_close_quarters(behavior: Behavior, degrees: u16, moves: Moves, check: fn(Evening)) {
  var evening = at_work(behavior, bond: Bond { trust: 100, habits: Habits { stand: 80 } })
  evening.kelpie.position = xy(each(-10.0, 0.0, 10.0), each(0.6, 2.0, 3.7))
  evening.kelpie.bout_left_ms = 3600
  evening.player.position = shore.on_beach(evening.kelpie.position + offset_at(degrees, 2.0))
  if evening.kelpie.distance_to(evening.player) < 1.8 { return }
  for intent in intents(moves) {
    _ = play_on(edit evening, intent)
    if evening.phase == :working { check(evening) }
  }
}

test "while they work, neither walks into the other" (
  behavior: Behavior,
  degrees: u16,
  moves: Moves,
) {
  at_close_quarters(behavior, degrees, moves, now => {
    expect now.kelpie.distance_to(now.player) > 1.799
  })
}

test "shying away never takes it toward the player" (degrees: u16, moves: Moves) {
  at_close_quarters(:shy, degrees, moves, now => {
    closing_speed = now.kelpie.velocity.dot(now.player.position - now.kelpie.position)
    expect now.kelpie.behavior != :shy or closing_speed <= 0.0
  })
}

test "halting from a stride is a release, and halting from a walk isn't" {
  pace = each(pressure.Pace.all)
  var evening = at_work(:stand, bond: Bond { trust: 100 })
  run(edit evening, stare, 2000)
  run(edit evening, Intent { ..stare, direction: xy(1.0, 0.0), pace }, 200)
  run(edit evening, Intent { ..stare, pace }, 200)
  expect evening.phase == :working and evening.lessons.size == Int(pace == :stride)
}

test "whatever came before, standing still after a pause teaches nothing" (
  seed: u16,
  trust: temper.Trust,
  habits: Habits,
  moves: Moves,
) {
  var evening = after_moves(seed, trust, habits, moves)
  evening.interrupt()
  still = Intent { ..evening.player.intent, direction: Vector {} }
  for _ in 0..100 { expect play_on(edit evening, still) is none }
}

test "whatever the player does in a trial, it ends in time, and its end isn't a release" (
  trust: temper.Trust,
  moves: Moves,
) {
  habits = Habits { approach: 80, stand: 80, accept_brush: 80 }
  var evening = at_work(:stand, bond: Bond { trust, habits })
  evening.player.position.x = -2.0
  run(edit evening, Intent {}, 20)
  evening.tension.held_ms = 1500
  attempts.start(edit evening, each(Trial.all))
  expect evening.phase is :on_trial(_, _)
  var to_come = intents(moves).reversed()
  while evening.phase is :on_trial(_, _) | :shifted(_, _) {
    _ = play_on(edit evening, to_come.pop() else Intent {})
    expect evening.elapsed_ms <= 15_020 and evening.kelpie.distance_to(evening.player) > 1.799
  }

  // A new hold takes a second and a half, which is thirty moments.
  for _ in 0..30 { _ = play_on(edit evening, to_come.pop() else Intent {}) }
  expect evening.bond.habits == habits and evening.lessons == []
}

// All that bears on play, which leaves out the plait and the signs that it changes.
data Gist {
  bond: Bond,
  mood: Mood,
  phase: Phase,
  kelpie: Kelpie,
  player: Player,
  tension: Tension,
  next_roll: Int,
}

fn Evening.gist(self) -> Gist {
  var fixed = random.new(0), dice = copy @rng
  phase: Phase = match @phase {
    :sidling(shown) => :sidling(Offer.decide(shown.trust, shown.mood, shown.whim, edit fixed))
    :offering(shown) => :offering(Offer.decide(shown.trust, shown.mood, shown.whim, edit fixed))
    else => @phase
  }

  bond = Bond { ..@bond, known_signs: [] }
  Gist {
    bond,
    mood: @mood,
    phase,
    kelpie: @kelpie,
    player: @player,
    tension: @tension,
    next_roll: dice.below(1_000_000),
  }
}

test "whatever the player does, a whole evening goes the same way with a plait as without" (
  seed: u16,
  trust: temper.Trust,
  habits: Habits,
  moves: Moves,
  trial: Trial?,
) {
  var plain = after_moves(seed, trust, habits, moves)
  var plaited = Evening { ..plain, is_plaited: true }
  var to_come = intents(moves).reversed()
  while plain.phase is not :over(_) {
    intent = to_come.pop() else Intent {}
    if trial is some(asked) and not to_come.is_empty() {
      attempts.start(edit plain, asked)
      attempts.start(edit plaited, asked)
    }

    expect play_on(edit plaited, intent) == play_on(edit plain, intent)
    expect plaited.gist() == plain.gist()
  }
}
