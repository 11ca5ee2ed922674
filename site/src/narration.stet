// What the page says about an evening.
import ./coaching
import ./rules/bond { Bond }
import ./rules/evening { Evening, Lesson }
import ./rules/trials { Trial }

// The picture in words, for someone who can't see it.
pub fn description(evening: Evening) -> Text {
  is_horse_in_sight = evening.phase is not (:shifted(_, _) | :over(none))
  if not (evening.is_plaited and is_horse_in_sight) { return happening(evening) }
  "{happening(evening)} The kelpie's tail is plaited, and tied with a red ribbon."
}

fn happening(evening: Evening) -> Text {
  kelpie = evening.kelpie
  meters = kelpie.distance_to(evening.player).to_fixed(0)
  side = coaching.side_of(kelpie.position, evening)
  match evening.phase {
    :waiting => "A pale horse with a mane of weed stands in the shallows of a loch at dusk."
    :arriving => "The kelpie is wading ashore."
    :working => "The kelpie is {meters} meters to your {side}, {kelpie.behavior.doing}."
    :on_trial(step, _) =>
      "The kelpie is {meters} meters to your {side}, {coaching.doing(step, evening)}. "
        + "The next mark is to your {coaching.side_of(step.mark(kelpie, evening.player), evening)}."
    :shifted(trial, _) => "The kelpie has become {trial.shape}."
    :bolting | :leaving => "The kelpie is going into the loch."
    :sidling(_) => "The kelpie is sidling up to you."
    :offering(offer) =>
      "The kelpie offers you its back. {offer.signs().map(sign => sign.title).join(". ")}."
    :riding(_, _) => "You are riding the kelpie."
    :judged(_) | :over(_) => "The loch, under the moon."
  }
}

// The latest lesson while it's still news, with its age from 0 to 1.
pub fn fresh_lesson(evening: Evening) -> (Lesson, F64)? {
  age = F64(evening.elapsed_ms - evening.last_lesson_ms) / 2500.0
  if age < 1.0 { (try evening.lessons.last(), age) } else { none }
}

pub fn score(lesson: Lesson) -> Text {
  if lesson.gain == 0 { "It knows that by heart" } else { "{lesson.behavior.title} +{lesson.gain}" }
}

// What to do at this very moment, after the reason if a trial has just failed.
pub fn advice(evening: Evening) -> Text {
  reason = coaching.fresh_failure(evening) else return next_move(evening)
  "{reason} {next_move(evening)}"
}

fn next_move(evening: Evening) -> Text {
  match evening.phase {
    :arriving => "Here it comes. Walk with the arrow keys, or press and hold on the beach."
    :bolting => "That was too much. A fright costs you its trust."
    :working => working_advice(evening)
    :on_trial(step, _) => coaching.advice(step, evening)
    :shifted(trial, ms) => coaching.praise(trial, ms)
    else => "The light has gone, and the loch is calling it home."
  }
}

fn working_advice(evening: Evening) -> Text {
  behavior = evening.kelpie.behavior
  is_looking = evening.player.intent.is_looking
  has_room = evening.player.can_back_away(evening.kelpie.position)
  if evening.nerves() == :afraid {
    return "You're frightening it. {way_to_calm(has_room, is_looking)}"
  }

  if evening.tension.is_ready() {
    if not behavior.is_lesson {
      return "Hold steady. Easing off now would reward it for {behavior.doing}."
    }

    return way_to_release(has_room, is_looking, behavior.doing)
  }

  if fresh_lesson(evening) is some((lesson, _)) {
    verdict = if lesson.behavior.is_lesson { "Well timed." } else { "Och." }
    return "{verdict} You eased off while it was {lesson.behavior.doing}."
  }

  if evening.nerves() == :pressed {
    if evening.player.is_giving_ground(evening.kelpie.position) {
      return "The ring won't fill until you stop giving ground."
    }

    return "It feels you. Keep the pressure on for a moment."
  }

  if is_looking {
    "Walk closer, until it feels you."
  } else {
    "Look at it, to put on some pressure."
  }
}

table way_to_calm(has_room: Bool, is_looking: Bool) -> Str {
  true  | _     => "Ease off before it bolts."
  false | true  => "You're out of room, so look away."
  false | false => "You're out of room, so go round the kelpie, into the open."
}

fn way_to_release(has_room: Bool, is_looking: Bool, doing: Str) -> Text {
  match (has_room, is_looking) {
    (true, true) => "Now! Back away or look away while it's {doing}."
    (true, false) => "Now! Back away while it's {doing}."
    (false, true) => "Now! You're out of room, so look away while it's {doing}."
    (false, false) => "You're out of room. Go round the kelpie, into the open."
  }
}

// What to work on next.
pub fn goal(bond: Bond) -> Text {
  to_pass = Trial.all.first_where(trial => not bond.has_passed(trial))
  if bond.has_crossed {
    if to_pass is none { return "You have crossed the loch. It still likes a joke." }
    return "You have crossed the loch. To cross again, pass its three trials."
  }

  if not bond.habits.has_learned(:stand) { return "Teach it to approach, and to stand." }
  if not bond.habits.has_learned(:accept_brush) { return "Hold out the brush at arm's length." }
  if not bond.habits.has_learned(:approach) { return "Give it room, so that it can come to you." }
  if to_pass is some(trial) { return "Press Trial, and pass {trial.title}." }
  if bond.is_gentle() {
    "Its next honest ride will cross the loch."
  } else {
    "Keep at it until it trusts you."
  }
}
