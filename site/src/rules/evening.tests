import math
import ./habits { Habits }
import ./shore

const stare = Intent { is_looking: true }
const back_away = Intent { is_looking: true, direction: xy(-1.0, 0.0) }

// The kelpie is four meters to the player's right, and keeps up `behavior` for a minute.
fn at_work(behavior: Behavior, bond: Bond = Bond { trust: 20 }) -> Evening {
  kelpie = Kelpie { position: xy(0.5, 2.0), behavior, bout_left_ms: 60_000 }
  Evening { ..Evening.begin(bond, 1), phase: :working, kelpie }
}

fn Evening.run(edit self, intent: Intent, ms: Int) {
  for _ in 0..ms / 20 { _ = @advance(intent, 20) }
}

test "backing away or looking away teaches whatever it was doing" {
  behavior: Behavior = each(:approach, :stand, :graze, :shy, :rear)
  var evening = at_work(behavior)
  evening.run(stare, 2000)
  expect evening.bond.habits == Habits {}
  evening.run(each(back_away, Intent {}), 1000)
  expect evening.lessons == [Lesson { behavior, gain: 8 }]
  expect evening.bond.trust == (if behavior.is_lesson { 21 } else { 20 })
}

test "a release in the last instant of a bout goes to that bout" {
  var evening = at_work(:rear)
  evening.run(stare, 2000)
  evening.kelpie.bout_left_ms = 1
  expect evening.advance(back_away, 20) == Lesson { behavior: :rear, gain: 8 }
  expect evening.kelpie.behavior != :rear
}

test "a late release does nothing for the behavior that has just ended" {
  var evening = at_work(:stand)
  evening.run(stare, 2000)
  evening.kelpie.behavior = :graze
  evening.run(back_away, 20)
  expect evening.bond.habits == Habits { graze: 28 }
}

test "six good releases sweeten its mood" {
  var evening = at_work(:stand)
  for _ in 0..6 {
    expect evening.mood == :impish
    evening.run(stare, 2000)
    evening.run(Intent {}, 100)
  }

  expect evening.mood == :curious and evening.taught(:stand) == 28 and evening.bond.trust == 25
}

test "a player who never eases off teaches nothing" (seed: u8) {
  var evening = Evening.begin(Bond {}, seed)
  evening.run(Intent { ..stare, direction: xy(1.0, 0.0) }, 6000)
  evening.run(stare, 20_000)
  expect evening.lessons == []
}

test "striding at it frightens it into the loch, and it comes back" {
  var evening = at_work(:stand)
  evening.run(Intent { ..stare, direction: xy(1.0, 0.0), pace: :stride }, 1000)
  expect evening.phase == :bolting and evening.mood == :stormy and evening.bond.trust == 15
  evening.run(Intent {}, 8000)
  expect evening.phase == :working and evening.lessons == []
}

test "the brush stays in its pocket until the kelpie has learned to stand" {
  stand: habits.Strength = each(79, 80)
  var evening = at_work(:stand, bond: Bond { habits: Habits { stand } })
  evening.run(Intent { holds_brush: true }, 20)
  expect evening.player.intent.holds_brush == (stand == 80)
}

test "it goes home at dark" {
  var evening = Evening { ..at_work(:stand), elapsed_ms: daylight_ms - 100 }
  evening.run(Intent {}, 100)
  expect evening.phase == :leaving
  evening.run(Intent {}, 5000)
  expect evening.phase is :over(_)
}

test "a held pressure teaches nothing until the very moment that it's eased" {
  var evening = at_work(:stand)
  for _ in 0..500 { expect evening.advance(stare, 20) is none }
  expect evening.advance(Intent {}, 20) == Lesson { behavior: :stand, gain: 8 }
}

type Way = Int where -1 <= it <= 1
type Moments = Int where 1 <= it <= 100

// The player holds the controls one way for a while.
data Move {
  along: Way,
  inland: Way,
  pace: pressure.Pace,
  is_looking: Bool,
  holds_brush: Bool,
  moments: Moments,
}

type Moves = List<Move> where it.size <= 6

// Refuses any offer.
fn Evening.step(edit self, intent: Intent) -> Lesson? {
  rides.answer(edit self, false)
  rides.carry_on(edit self)
  @advance(intent, 50)
}

fn Move.intent(self) -> Intent {
  direction = xy(F64(@along), F64(@inland))
  Intent { direction, pace: @pace, is_looking: @is_looking, holds_brush: @holds_brush }
}

fn after_moves(seed: u16, trust: temper.Trust, habits: Habits, moves: Moves) -> Evening {
  var evening = Evening.begin(Bond { evenings: 1, trust, habits }, seed)
  evening.run(Intent {}, 5000)
  for move in moves {
    for _ in 0..move.moments { _ = evening.step(move.intent()) }
  }

  evening
}

test "whatever came before, a player who keeps still teaches nothing, and night falls" (
  seed: u16,
  trust: temper.Trust,
  habits: Habits,
  moves: Moves,
) {
  var evening = after_moves(seed, trust, habits, moves)
  still = Intent { ..evening.player.intent, direction: Vector {} }

  // Stopping may itself be a release.
  _ = evening.step(still)
  for _ in 0..6000 { expect evening.step(still) is none }
  expect evening.phase is :over(_)
}

test "whatever came before, a player who presses and then looks away teaches it something" (
  seed: u16,
  trust: temper.Trust,
  habits: Habits,
  moves: Moves,
) {
  var evening = after_moves(seed, trust, habits, moves)
  while not (evening.tension.is_ready() and evening.player.intent == stare) {
    expect evening.phase is not :over(_)
    toward = evening.kelpie.position - evening.player.position
    _ = evening.step(
      if toward.length() > 4.5 { Intent { ..stare, direction: toward } } else { stare }
    )
  }

  doing = evening.kelpie.behavior
  expect evening.step(Intent {})?.behavior == doing
}

test "striding into it and being stopped by its body isn't easing off" {
  var evening = at_work(:rear)
  evening.player.position.x = -6.0
  evening.run(Intent { direction: xy(1.0, 0.0), pace: :stride }, 2500)
  expect evening.phase == :working and evening.kelpie.distance_to(evening.player) < 1.81
  expect evening.lessons == []
}

test "whatever came before, a player who keeps coming at it teaches nothing" (
  seed: u16,
  trust: temper.Trust,
  habits: Habits,
  moves: Moves,
  is_looking: Bool,
) {
  pace = each(pressure.Pace.all)
  var evening = after_moves(seed, trust, habits, moves)
  for moment in 0..400 {
    direction = evening.kelpie.position - evening.player.position
    stance = evening.kelpie.sense(evening.player)
    lesson = evening.step(Intent { direction, pace, is_looking })

    // The change from the last move may be a release, and so may leaving a place that worries it.
    if moment > 0 and not stance.is_behind and not stance.blocks_loch { expect lesson is none }
  }
}

test "at the end of the beach, it doesn't walk into the player to take the brush" {
  var evening = at_work(:accept_brush, bond: Bond { trust: 60, habits: Habits { stand: 80 } })
  evening.player.position.x = 8.1
  evening.kelpie.position.x = 10.0
  evening.kelpie.bout_left_ms = 3600
  evening.run(Intent { ..stare, holds_brush: true }, 3500)
  expect evening.phase == :working and evening.bond.trust == 60
  expect evening.kelpie.distance_to(evening.player) > 1.79
}

// Calls `check` after each moment of work. They start two meters apart, at `degrees` round the
// kelpie, which may be at any edge or corner of its range.
fn at_close_quarters(behavior: Behavior, degrees: u16, moves: Moves, check: fn(Evening)) {
  var evening = at_work(behavior, bond: Bond { trust: 100, habits: Habits { stand: 80 } })
  evening.kelpie.position = xy(each(-10.0, 0.0, 10.0), each(0.6, 2.0, 3.7))
  evening.kelpie.bout_left_ms = 3600
  offset = xy(2.0, 0.0).turned(F64(degrees) * math.tau / 360.0)
  evening.player.position = shore.on_beach(evening.kelpie.position + offset)
  if evening.kelpie.distance_to(evening.player) < 1.8 { return }
  for move in moves {
    for _ in 0..move.moments {
      _ = evening.step(move.intent())
      if evening.phase == :working { check(evening) }
    }
  }
}

test "while they work, neither walks into the other" (
  behavior: Behavior,
  degrees: u16,
  moves: Moves,
) {
  at_close_quarters(behavior, degrees, moves, now => {
    expect now.kelpie.distance_to(now.player) > 1.799
  })
}

test "shying away never takes it toward the player" (degrees: u16, moves: Moves) {
  at_close_quarters(:shy, degrees, moves, now => {
    closing_speed = now.kelpie.velocity.dot(now.player.position - now.kelpie.position)
    expect now.kelpie.behavior != :shy or closing_speed <= 0.0
  })
}

const coax = Intent { pace: :creep, is_looking: true, holds_brush: true }
const creep_away = Intent { ..coax, direction: xy(-1.0, 0.0) }

// The player stands 2.2 meters off with the brush out, until the tag lights up green.
fn coaxed(seed: Int) -> Evening {
  var evening = Evening.begin(Bond { trust: 60, habits: Habits { stand: 85 } }, seed)
  evening.player.position = xy(-2.2, 2.0)
  evening.kelpie.position = xy(0.0, 2.0)
  evening.resume_work()
  while not (evening.tension.is_ready() and evening.kelpie.behavior.is_lesson) {
    _ = evening.step(coax)
  }

  evening
}

test "creeping away for five seconds teaches once, for what it was doing at the start" {
  var evening = coaxed(each(0..40))
  doing = copy evening.kelpie.behavior
  evening.run(creep_away, 5000)
  expect evening.lessons == [Lesson { behavior: doing, gain: 8 }]
}

// They're told to ease off at the start, and creep away diagonally until they meet an edge.
fn creeping_to_an_edge(x: F64, inland: F64) -> (Evening, Intent) {
  var evening = at_work(:stand, bond: Bond { trust: 60 })
  evening.kelpie.position = xy(x, 2.15 - inland * 0.75)
  evening.player.position = xy(x + 0.1, 2.15 + inland * 1.5)
  evening.run(stare, 2000)
  (evening, Intent { ..stare, pace: :creep, direction: xy(1.0, inland) })
}

test "a retreat along either edge teaches once, and a new hold builds once it stops" {
  (start, slant) = creeping_to_an_edge(0.0, each(-1.0, 1.0))
  var evening = start
  evening.run(slant, 6000)
  expect evening.lessons.size == 1 and evening.tension.held_ms == 0
  evening.run(stare, 1480)
  expect not evening.tension.is_ready()
  evening.run(stare, 20)
  expect evening.tension.is_ready()
}

test "a corner ends a retreat, though the keys are still held" {
  (start, slant) = creeping_to_an_edge(10.0, each(-1.0, 1.0))
  var evening = start
  while evening.player.position.x < 11.0 { evening.run(slant, 20) }
  expect evening.lessons.size == 1 and evening.tension.held_ms == 0
  evening.run(slant, 1500)
  expect evening.tension.is_ready()
}

test "with no lesson before it, creeping along an edge still builds a hold" {
  var evening = at_work(:stand, bond: Bond { trust: 60 })
  evening.player.position = xy(0.6, 4.0)
  evening.run(Intent { ..stare, pace: :creep, direction: xy(1.0, 1.0) }, 1500)
  expect evening.tension.is_ready()
}

test "the next hold is counted from when the player stops giving ground" {
  (still_ms, lessons) = each((1400, 1), (1480, 1), (1500, 2), (1600, 2))
  var evening = coaxed(each(0..10))
  evening.run(creep_away, 1000)
  evening.run(coax, still_ms)
  evening.run(Intent { ..coax, is_looking: false }, 20)
  expect evening.lessons.size == lessons
}

// This goes by the ground that the player covers, and not by what the kelpie makes of it.
test "whatever the gaze, the pace and the brush do, one unbroken retreat teaches at most once" (
  seed: u16,
  manners: Moves,
) {
  var evening = coaxed(seed)
  for move in manners {
    for _ in 0..move.moments {
      from = copy evening.player.position
      _ = evening.step(Intent { ..move.intent(), direction: from - evening.kelpie.position })
      if (evening.player.position - from).length() < 0.049 * move.pace.meters_a_second { return }
      expect evening.lessons.size <= 1
    }
  }
}

test "halting from a stride is a release, and halting from a walk isn't" {
  pace = each(pressure.Pace.all)
  var evening = at_work(:stand, bond: Bond { trust: 100 })
  evening.run(stare, 2000)
  evening.run(Intent { ..stare, direction: xy(1.0, 0.0), pace }, 200)
  evening.run(Intent { ..stare, pace }, 200)
  expect evening.phase == :working and evening.lessons.size == Int(pace == :stride)
}

test "whatever came before, standing still after a pause teaches nothing" (
  seed: u16,
  trust: temper.Trust,
  habits: Habits,
  moves: Moves,
) {
  var evening = after_moves(seed, trust, habits, moves)
  evening.interrupt()
  still = Intent { ..evening.player.intent, direction: Vector {} }
  for _ in 0..100 { expect evening.step(still) is none }
}

test "whatever the player does in a trial, it ends in time, and its end isn't a release" (
  trust: temper.Trust,
  moves: Moves,
) {
  habits = Habits { approach: 80, stand: 80, accept_brush: 80 }
  var evening = at_work(:stand, bond: Bond { trust, habits })
  evening.player.position.x = -2.0
  evening.run(Intent {}, 20)
  evening.tension.held_ms = 1500
  attempts.start(edit evening, each(Trial.all))
  expect evening.phase is :on_trial(_, _)
  var intents = moves.flat_map(move => List.filled(move.moments, move.intent())).reversed()
  while evening.phase is :on_trial(_, _) | :shifted(_, _) {
    _ = evening.step(intents.pop() else Intent {})
    expect evening.elapsed_ms <= 15_020 and evening.kelpie.distance_to(evening.player) > 1.799
  }

  // A new hold takes a second and a half, which is thirty moments.
  for _ in 0..30 { _ = evening.step(intents.pop() else Intent {}) }
  expect evening.bond.habits == habits and evening.lessons == []
}

// All that bears on play, which leaves out the plait and the signs that it changes.
data Gist {
  bond: Bond,
  mood: Mood,
  phase: Phase,
  kelpie: Kelpie,
  player: Player,
  tension: Tension,
  next_roll: Int,
}

fn Evening.gist(self) -> Gist {
  var fixed = random.new(0), dice = copy @rng
  phase: Phase = match @phase {
    :sidling(shown) => :sidling(Offer.decide(shown.trust, shown.mood, shown.whim, edit fixed))
    :offering(shown) => :offering(Offer.decide(shown.trust, shown.mood, shown.whim, edit fixed))
    else => @phase
  }

  bond = Bond { ..@bond, known_signs: [] }
  Gist {
    bond,
    mood: @mood,
    phase,
    kelpie: @kelpie,
    player: @player,
    tension: @tension,
    next_roll: dice.below(1_000_000),
  }
}

test "whatever the player does, a whole evening goes the same way with a plait as without" (
  seed: u16,
  trust: temper.Trust,
  habits: Habits,
  moves: Moves,
  trial: Trial?,
) {
  var plain = after_moves(seed, trust, habits, moves)
  var plaited = Evening { ..plain, is_plaited: true }
  var intents = moves.flat_map(move => List.filled(move.moments, move.intent())).reversed()
  while plain.phase is not :over(_) {
    intent = intents.pop() else Intent {}
    if trial is some(asked) and not intents.is_empty() {
      attempts.start(edit plain, asked)
      attempts.start(edit plaited, asked)
    }

    expect plaited.step(intent) == plain.step(intent)
    expect plaited.gist() == plain.gist()
  }
}
