import ./rules/evening { Phase }
import ./rules/fixtures { after_a_hold, at_work, offset_at }
import ./rules/habits { Behavior, Habits }
import ./rules/offer
import ./rules/player { Intent }
import ./rules/pressure { Pace, Tension }
import ./rules/retreats { Retreat, play_retreat }
import ./rules/rides
import ./rules/shore
import ./rules/trials { BestTimes }
import ./rules/vector { Vector, xy }

fn advice_at(behavior: Behavior, tension: Tension) -> Text {
  advice(Evening { ..at_work(behavior, bond: Bond {}), tension })
}

test "it only says to ease off when that would teach a lesson, or spare a fright" (
  behavior: Behavior,
) {
  expect advice_at(behavior, Tension { pressure: 56, held_ms: 1500 }).starts_with("Now!")
    == behavior.is_lesson
  expect advice_at(behavior, Tension { pressure: 30, held_ms: 1499 }).starts_with("It feels you.")
  expect advice_at(behavior, Tension { pressure: 57, held_ms: 1500 })
    .starts_with("You're frightening it.")
}

test score {
  Lesson { behavior: :stand, gain: 8 } => "Stand +8"
  Lesson { behavior: :stand, gain: 0 } => "It knows that by heart"
}

test "the goal is whatever is still missing" {
  schooled = Habits { approach: 80, stand: 80, accept_brush: 80 }
  expect goal(Bond {}).contains("to stand")
  expect goal(Bond { habits: Habits { stand: 80 } }).contains("brush")
  expect goal(Bond { habits: Habits { ..schooled, approach: 79 } }).contains("come to you")
  expect goal(Bond { habits: schooled, trust: 75 }) == "Press Trial, and pass Lead."
  expect goal(Bond { habits: schooled, best_times: BestTimes { lead: 9000 } }).ends_with("Stay.")
  expect goal(Bond { has_crossed: true })
    == "You have crossed the loch. To cross again, pass its three trials."

  best_times = BestTimes { lead: 9000, stay: 9000, groom: 9000 }
  expect goal(Bond { habits: schooled, best_times, trust: 74 }).contains("trusts you")
  expect goal(Bond { habits: schooled, best_times, trust: 75 }).contains("will cross")
  expect goal(Bond { best_times, has_crossed: true }).ends_with("It still likes a joke.")
}

test "it doesn't say to keep the pressure on until the player stops backing away" {
  coax = Intent { pace: :creep, is_looking: true, holds_brush: true }
  var evening = after_a_hold(xy(0.0, 2.0), xy(2.0, 2.0), coax)
  for _ in 0..60 {
    _ = evening.advance(Intent { ..coax, direction: xy(-1.0, 0.0) }, 50)
    expect not advice(evening).contains("Keep the pressure on")
  }

  expect advice(evening) == "The ring won't fill until you stop giving ground."
  _ = evening.advance(coax, 50)
  expect advice(evening) == "It feels you. Keep the pressure on for a moment."
}

test "from a lesson on, no hold is asked for while each step goes farther from it" (
  retreat: Retreat,
) {
  play_retreat(retreat, (evening, moment) => {
    // Working out the advice is slow, so it's read in one moment of twenty.
    if moment % 20 == 0 { expect not advice(evening).contains("Keep the pressure on") }
  })
}

test "at the end of the beach with the gaze off, it says to go round, and pushing teaches nothing" {
  var evening = after_a_hold(xy(-11.0, 2.0), xy(-9.0, 2.0), Intent {})
  expect advice(evening) == "You're out of room. Go round the kelpie, into the open."
  for _ in 0..40 {
    expect evening.advance(Intent { direction: xy(-1.0, 0.0) }, 50) is none
  }
}

test "at the end of the beach with the gaze on, it says to look away, and that teaches" {
  var evening = after_a_hold(xy(-11.0, 2.0), xy(-9.0, 2.0), Intent { is_looking: true })
  expect advice(evening) == "Now! You're out of room, so look away while it's standing still."
  _ = evening.advance(Intent {}, 20)
  expect evening.bond.habits == Habits { stand: 93 }
}

test "three meters from the end, it says to back away, and that teaches" {
  var evening = after_a_hold(xy(-8.0, 2.0), xy(-6.0, 2.0), Intent {})
  expect advice(evening) == "Now! Back away while it's standing still."
  _ = evening.advance(Intent { direction: xy(-1.0, 0.0) }, 20)
  expect evening.bond.habits == Habits { stand: 93 }
}

// The player is at an edge, in a corner, a step or less from one, or in the open, and the kelpie is
// two meters off in any direction that it can be. The tag is lit green.
fn in_every_spot(intent: Intent, check: fn(Evening)) {
  for x in [-11.0, -10.98, -10.9, 0.0, 10.9, 10.98, 11.0] {
    for y in [0.3, 0.32, 0.4, 2.0, 3.9, 3.98, 4.0] {
      for degrees in 0..360 by 10 {
        kelpie_at = xy(x, y) + offset_at(degrees, 2.0)
        if shore.in_range(kelpie_at) != kelpie_at { continue }
        evening = after_a_hold(xy(x, y), kelpie_at, intent)
        expect evening.tension.is_ready() and evening.kelpie.behavior == :stand
        check(evening)
      }
    }
  }
}

fn teaches(take evening: Evening, intent: Intent, ms: Int) -> Bool {
  evening.advance(intent, ms) is not none
}

// A frame may be of any length, and is played in moments of up to 50 milliseconds.
fn backing_away_teaches(evening: Evening) -> Bool {
  direction = evening.player.position - evening.kelpie.position
  [1, 8, 17, 50].all(ms => teaches(evening, Intent { ..evening.player.intent, direction }, ms))
}

test "anywhere on the beach, it says to back away just where that teaches, and else what will" {
  (pace, is_looking) = (each(Pace.all), each(false, true))
  in_every_spot(Intent { pace, is_looking }, evening => {
    words = advice(evening).lower_ascii()
    has_room = backing_away_teaches(evening)
    expect words.contains("back away") == has_room
    expect words.contains("out of room") == not has_room
    expect words.contains("go round") == (not has_room and not is_looking)
    expect words.contains("look away") == is_looking
    expect teaches(evening, Intent { pace }, 20) == is_looking
  })
}

test "a cornered player who's frightening it is told a way out that's open to them" {
  (is_looking, way_out) = each((true, "look away"), (false, "go round the kelpie"))
  in_every_spot(Intent { is_looking }, evening => {
    frightened = Evening { ..evening, tension: Tension { pressure: 90, held_ms: 1500 } }
    words = advice(frightened).lower_ascii()
    expect words.starts_with("you're frightening it")
    expect (words.contains("out of room") and words.contains(way_out))
      == not backing_away_teaches(evening)
  })
}

test "the description tells of the plait just when there's one, on a horse that's in the picture" {
  var evening = Evening.begin(Bond {}, 1)
  shown = offer.Offer.decide(50, :curious, 0, edit evening.rng, is_plaited: true)
  verdict = rides.Verdict { offer: shown, outcome: :crossed }
  (phase, is_in_sight) = each<(Phase, Bool)>(
    (:working, true),
    (:on_trial(:go_behind, 0), true),
    (:shifted(:groom, 9000), false),
    (:sidling(shown), true),
    (:offering(shown), true),
    (:riding(verdict, Vector {}), true),
    (:judged(verdict), true),
    (:leaving, true),
    (:over(verdict), true),
    (:over(none), false),
  )

  is_plaited = each(false, true)
  words = description(Evening { ..evening, phase, is_plaited })
  expect words.ends_with(". The kelpie's tail is plaited, and tied with a red ribbon.")
    == (is_plaited and is_in_sight)
}
