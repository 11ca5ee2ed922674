// Evenings to start from, and ways to play them, for the tests that need no page.
import math
import ./attempts
import ./bond { Bond }
import ./evening { Evening, Lesson }
import ./habits { Behavior, Habits }
import ./kelpie { Kelpie }
import ./player { Intent, Player }
import ./pressure { Pace }
import ./rides
import ./temper { Mood }
import ./trials { Trial }
import ./vector { Vector, xy }

pub const schooled = Habits { approach: 100, stand: 100, accept_brush: 100 }

// The kelpie faces left and keeps up `behavior` for a minute. The player is four meters in front of
// it, unless they're put somewhere else.
pub fn at_work(
  behavior: Behavior,
  bond: Bond = Bond { trust: 20 },
  mood: Mood = :impish,
  kelpie_at: Vector = xy(0.5, 2.0),
  player_at: Vector = xy(-3.5, 2.0),
) -> Evening {
  Evening {
    ..Evening.begin(Bond {}, 1),
    bond,
    mood,
    phase: :working,
    kelpie: Kelpie { position: kelpie_at, behavior, bout_left_ms: 60_000 },
    player: Player { position: player_at },
  }
}

// The kelpie stands facing the player, who has kept to `intent` for long enough to make a hold.
pub fn after_a_hold(player_at: Vector, kelpie_at: Vector, intent: Intent) -> Evening {
  bond = Bond { trust: 60, habits: Habits { stand: 85 } }
  var evening = at_work(:stand, bond: bond, kelpie_at: kelpie_at, player_at: player_at)
  evening.kelpie.face(player_at)
  run(edit evening, intent, 1500, moment_ms: 50)
  evening
}

pub fn started(trial: Trial, take evening: Evening) -> Evening {
  attempts.start(edit evening, trial)
  expect evening.phase is :on_trial(_, 0)
  evening
}

pub fn run(edit evening: Evening, intent: Intent, ms: Int, moment_ms: Int = 20) {
  for _ in 0..ms / moment_ms { _ = evening.advance(intent, moment_ms) }
}

// Plays one moment, and first refuses any offer, so that none can hold the evening up.
pub fn play_on(edit evening: Evening, intent: Intent, ms: Int = 50) -> Lesson? {
  rides.answer(edit evening, false)
  rides.carry_on(edit evening)
  evening.advance(intent, ms)
}

// The way from something to a place that's `meters` off, at this angle from its right.
pub fn offset_at(degrees: Int, meters: F64) -> Vector { xy(meters, 0.0).turned(radians(degrees)) }

pub fn radians(degrees: Int) -> F64 { F64(degrees) * math.tau / 360.0 }

type Way = Int where -1 <= it <= 1
type Moments = Int where 1 <= it <= 100

// A generated player holds the controls one way for a while, and then another.
pub data Move {
  along: Way,
  inland: Way,
  pace: Pace,
  is_looking: Bool,
  holds_brush: Bool,
  moments: Moments,
}

pub type Moves = List<Move> where it.size <= 8

// What they ask for in each moment.
pub fn intents(moves: [Move]) -> List<Intent> {
  moves.flat_map(move => {
    Move { along, inland, pace, is_looking, holds_brush, moments } = move
    direction = xy(F64(along), F64(inland))
    List.filled(moments, Intent { direction, pace, is_looking, holds_brush })
  })
}
