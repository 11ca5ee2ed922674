import ./rules/habits { Behavior, Habits }
import ./rules/pressure { Tension }

fn advice_at(behavior: Behavior, tension: Tension) -> Text {
  var evening = Evening { ..Evening.begin(Bond {}, 1), phase: :working, tension }
  evening.kelpie.behavior = behavior
  advice(evening)
}

test "it only says to ease off when that would teach a lesson, or spare a fright" (
  behavior: Behavior,
) {
  expect advice_at(behavior, Tension { pressure: 56, held_ms: 1500 }).starts_with("Now!")
    == behavior.is_lesson
  expect advice_at(behavior, Tension { pressure: 30, held_ms: 1499 }).starts_with("It feels you.")
  expect advice_at(behavior, Tension { pressure: 57, held_ms: 1500 })
    .starts_with("You're frightening it.")
}

test "the goal is whatever is still missing" {
  schooled = Habits { approach: 80, stand: 80, accept_brush: 80 }
  expect goal(Bond {}).contains("to stand")
  expect goal(Bond { habits: Habits { stand: 80 } }).contains("brush")
  expect goal(Bond { habits: Habits { ..schooled, approach: 79 } }).contains("come to you")
  expect goal(Bond { habits: schooled, trust: 74 }).contains("trusts you")
  expect goal(Bond { habits: schooled, trust: 75 }).contains("will cross")
}
