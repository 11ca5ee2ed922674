import ./narration
import ./rules/bond { Bond }
import ./rules/fixtures { at_work, offset_at, schooled, started }
import ./rules/habits { Habits }
import ./rules/kelpie { Kelpie }
import ./rules/player { Intent }
import ./rules/vector { xy }

// The trial starts with the player's gaze on.
fn gazing(
  trial: Trial,
  kelpie_at: Vector,
  player_at: Vector,
  habits: Habits = schooled,
) -> Evening {
  bond = Bond { trust: 60, habits }
  var evening = at_work(:stand, bond: bond, kelpie_at: kelpie_at, player_at: player_at)
  evening.player.intent.is_looking = true
  started(trial, evening)
}

// Does what the words say. Beyond them, it only knows where the two of them and the mark are.
fn obey(words: Str, evening: Evening, mark: Vector) -> Intent {
  (player, toward) = (evening.player.position, evening.kelpie.position - evening.player.position)
  var intent = Intent { ..evening.player.intent, direction: Vector {}, pace: :walk }
  sideways = xy(if words.contains("left") { -1.0 } else { 1.0 }, 0.0)
  if words.starts_with("Look away") {
    intent.is_looking = false
  } else if words.starts_with("Hold out the brush") {
    intent.holds_brush = true
  } else if words.contains("Go back for it") or words.starts_with("Come closer") {
    intent.direction = toward
  } else if words.contains("Back away") {
    intent.direction = -toward
  } else if words.contains("Hurry") {
    intent.direction = sideways
    intent.pace = :stride
  } else if words.starts_with("Lead it") {
    intent.direction = sideways
    if toward.length() > 3.5 { intent.pace = :creep }
  } else if words.contains(" side") {
    // It keeps to that side until it's abreast of the kelpie, and then makes for the mark.
    way = (mark.x - evening.kelpie.position.x).sign()
    abreast = toward + xy(0.3 * way, if words.contains("landward") { 1.85 } else { -1.85 })
    intent.direction = if toward.x * way > -0.1 { abreast } else { mark - player }
  }

  intent
}

// The kelpie is anywhere that a trial can start, and the player is on any side of it.
fn from_every_start(trial: Trial, check: fn(Evening)) {
  kelpie_at = xy(each(-7.0, 0.0, 7.0), each(0.6, 2.0, 2.2, 3.7))
  for meters in [1.8, 3.9] {
    for degrees in 0..360 by 15 {
      player_at = kelpie_at + offset_at(degrees, meters)
      if shore.on_beach(player_at) == player_at { check(gazing(trial, kelpie_at, player_at)) }
    }
  }
}

test "wherever a trial starts, doing as the advice says passes it, and it never asks the impossible" {
  trial = each(Trial.all)
  from_every_start(trial, start => {
    var evening = copy start
    while copy evening.phase is :on_trial(step, _) {
      words = narration.advice(evening)
      expect not words.contains("Back away")
        or evening.player.can_back_away(evening.kelpie.position)
      _ = evening.advance(obey(words, evening, step.mark(evening.kelpie, evening.player)), 50)
    }

    expect evening.failure is none and evening.bond.has_passed(trial)
    expect narration.advice(evening).ends_with("seconds. It's {trial.shape}!")
  })
}

test "someone who outpaces it is told to go back" {
  var evening = gazing(:lead, xy(2.0, 2.0), xy(-0.5, 2.0))
  for _ in 0..94 { _ = evening.advance(Intent { direction: xy(-1.0, 0.0) }, 50) }

  // The player is past the line by now, though the kelpie isn't.
  expect narration.description(evening)
    == "The kelpie is 4 meters to your right, following you. The next mark is to your right."
  for _ in 0..10 { _ = evening.advance(Intent { direction: xy(-1.0, 0.0) }, 50) }
  expect narration.advice(evening) == "You've left it behind. Go back for it."
}

test "the advice says why a trial failed, for four seconds" {
  (habits, intent, reason) = each(
    (
      Habits { ..schooled, graze: 90 },
      Intent {},
      "its attention ran out, and it turned to ignoring you",
    ),
    (
      Habits { ..schooled, shy: 90 },
      Intent {},
      "its attention ran out, and it turned to shying away",
    ),
    (schooled, Intent { holds_brush: true }, "you didn't get clear of its toss"),
    (
      schooled,
      Intent { direction: xy(1.0, 0.0), pace: :stride, is_looking: true },
      "it took fright",
    ),
  )

  var evening = gazing(:groom, xy(0.0, 2.0), xy(-2.4, 2.0), habits: habits)
  while evening.phase is :on_trial(_, _) { _ = evening.advance(intent, 50) }
  for _ in 0..80 {
    expect narration.advice(evening).starts_with("Failed: {reason}. ")
    _ = evening.advance(Intent {}, 50)
  }

  expect not narration.advice(evening).contains("Failed")
}

test "the dark is given as a reason, and trying again ends the news" {
  var evening = Evening { ..gazing(:stay, xy(0.0, 2.0), xy(-2.0, 2.0)), elapsed_ms: 69_000 }
  _ = evening.advance(Intent { direction: xy(1.0, 0.0), pace: :stride, is_looking: true }, 20)
  expect narration.advice(evening)
    == "Failed: it took fright. You're frightening it. Ease off before it bolts."
  _ = evening.advance(Intent {}, 20)
  attempts.start(edit evening, :stay)
  expect narration.advice(evening) == "Go round on the landward side, to the mark behind it."
  for _ in 0..20 { _ = evening.advance(Intent {}, 50) }
  expect narration.advice(evening).starts_with("Failed: the dark came first.")
}

expect [0, 9000, 9049, 9050, 12_960].map(seconds) == ["0.0", "9.0", "9.0", "9.1", "13.0"]

test "a kelpie that's too far along the beach has to be brought toward the middle" {
  (x, side) = each((-7.5, "right"), (7.5, "left"))
  evening = Evening { ..Evening.begin(Bond {}, 1), kelpie: Kelpie { position: xy(x, 2.0) } }
  expect missing(:off_middle, :stay, evening)
    == "Bring it {side}, to within 7 meters of the beach's middle."
}

test "it doesn't ask for a brush that the player hasn't got" {
  habits = Habits { ..schooled, stand: 79 }
  expect narration.advice(gazing(:groom, xy(0.0, 2.0), xy(-2.4, 2.0), habits: habits))
    == "You'll have no brush until it has learned to stand."
}
