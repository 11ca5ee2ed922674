// One unbroken retreat teaches at most one lesson.
import ./bond { Bond }
import ./evening { Evening, Lesson }
import ./fixtures { Moves, after_a_hold, at_work, intents, offset_at, play_on, radians, run }
import ./habits { Habits }
import ./player { Intent }
import ./pressure { Pace }
import ./shore
import ./vector { xy }

const stare = Intent { is_looking: true }

type Degrees = Int where 0 <= it < 360
type Veer = Int where -89 <= it <= 89
type MomentMs = Int where 1 <= it <= 50

// For two seconds the player keeps to a line that's `veer` degrees off straight away from it.
data Leg { veer: Veer, pace: Pace, is_looking: Bool, holds_brush: Bool, moment_ms: MomentMs }
type Legs = List<Leg> where 1 <= it.size <= 4

// The player starts at `bearing` round the kelpie, which may be at any edge or corner of its range.
pub type Retreat { bearing: Degrees, legs: Legs }

// Teaches a lesson, and then calls `check` after each moment until one goes no farther. That goes
// by the ground between them, and not by what the kelpie makes of a step.
pub fn play_retreat(retreat: Retreat, check: fn(Evening, Int)) {
  kelpie_at = xy(each(-9.0, 0.0, 9.0), each(0.6, 2.0, 3.7))
  player_at = shore.on_beach(kelpie_at + offset_at(retreat.bearing, 2.6))
  if (player_at - kelpie_at).length() < 1.8 { return }
  var evening = after_a_hold(player_at, kelpie_at, stare)
  evening.kelpie.bout_left_ms = 1000
  expect evening.advance(Intent {}, 20) is not none
  for leg in retreat.legs {
    Leg { veer, pace, is_looking, holds_brush, moment_ms } = leg
    direction = (evening.player.position - evening.kelpie.position).turned(radians(veer))
    for moment in 0..2000 / moment_ms {
      (kelpie, meters) = (copy evening.kelpie, evening.kelpie.distance_to(evening.player))
      _ = evening.advance(Intent { direction, pace, is_looking, holds_brush }, moment_ms)
      if kelpie.distance_to(evening.player) < meters + 1e-10 { return }
      check(evening, moment)
    }
  }
}

test "from a lesson on, no hold builds while each step goes farther from it" (retreat: Retreat) {
  play_retreat(retreat, (evening, _) => {
    expect evening.lessons.size == 1 and evening.tension.held_ms == 0
  })
}

const coax = Intent { pace: :creep, is_looking: true, holds_brush: true }
const creep_away = Intent { ..coax, direction: xy(-1.0, 0.0) }

// The player stands 2.2 meters off with the brush out, until the tag lights up green.
fn coaxed(seed: Int) -> Evening {
  var evening = Evening.begin(Bond { trust: 60, habits: Habits { stand: 85 } }, seed)
  evening.player.position = xy(-2.2, 2.0)
  evening.kelpie.position = xy(0.0, 2.0)
  evening.resume_work()
  while not (evening.tension.is_ready() and evening.kelpie.behavior.is_lesson) {
    _ = play_on(edit evening, coax)
  }

  evening
}

test "creeping away for five seconds teaches once, for what it was doing at the start" {
  var evening = coaxed(each(0..40))
  doing = copy evening.kelpie.behavior
  run(edit evening, creep_away, 5000)
  expect evening.lessons == [Lesson { behavior: doing, gain: 8 }]
}

// They're told to ease off at the start, and creep away diagonally until they meet an edge.
fn creeping_to_an_edge(x: F64, inland: F64) -> (Evening, Intent) {
  var evening = at_work(:stand, bond: Bond { trust: 60 })
  evening.kelpie.position = xy(x, 2.15 - inland * 0.75)
  evening.player.position = xy(x + 0.1, 2.15 + inland * 1.5)
  run(edit evening, stare, 2000)
  (evening, Intent { ..stare, pace: :creep, direction: xy(1.0, inland) })
}

test "a retreat along either edge teaches once, and a new hold builds once it stops" {
  (start, slant) = creeping_to_an_edge(0.0, each(-1.0, 1.0))
  var evening = start
  run(edit evening, slant, 6000)
  expect evening.lessons.size == 1 and evening.tension.held_ms == 0
  run(edit evening, stare, 1480)
  expect not evening.tension.is_ready()
  run(edit evening, stare, 20)
  expect evening.tension.is_ready()
}

test "a corner ends a retreat, though the keys are still held" {
  (start, slant) = creeping_to_an_edge(10.0, each(-1.0, 1.0))
  var evening = start
  while evening.player.position.x < 11.0 { run(edit evening, slant, 20) }
  expect evening.lessons.size == 1 and evening.tension.held_ms == 0
  run(edit evening, slant, 1500)
  expect evening.tension.is_ready()
}

test "with no lesson before it, creeping along an edge still builds a hold" {
  var evening = at_work(:stand, bond: Bond { trust: 60 })
  evening.player.position = xy(0.6, 4.0)
  run(edit evening, Intent { ..stare, pace: :creep, direction: xy(1.0, 1.0) }, 1500)
  expect evening.tension.is_ready()
}

test "the next hold is counted from when the player stops giving ground" {
  (still_ms, lessons) = each((1400, 1), (1480, 1), (1500, 2), (1600, 2))
  var evening = coaxed(each(0..10))
  run(edit evening, creep_away, 1000)
  run(edit evening, coax, still_ms)
  run(edit evening, Intent { ..coax, is_looking: false }, 20)
  expect evening.lessons.size == lessons
}

// This goes by the ground that the player covers, and not by what the kelpie makes of it.
test "whatever the gaze, the pace and the brush do, one unbroken retreat teaches at most once" (
  seed: u16,
  manners: Moves,
) {
  var evening = coaxed(seed)
  for manner in intents(manners) {
    from = copy evening.player.position
    _ = play_on(edit evening, Intent { ..manner, direction: from - evening.kelpie.position })
    if (evening.player.position - from).length() < 0.049 * manner.pace.meters_a_second { return }
    expect evening.lessons.size <= 1
  }
}
