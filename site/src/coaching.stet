// What the page says about the trials.
import ./rules/attempts { Failure, Obstacle, asking_range, middle_range }
import ./rules/evening { Evening }
import ./rules/shore
import ./rules/steps { Step, following_range, retreat_gap, retreats_needed }
import ./rules/trials { Trial, opening_strength }
import ./rules/vector { Vector }

// The reason for a failure is told for this long.
const news_ms = 4000

// To the nearest tenth.
pub fn seconds(ms: Int) -> Text { "{(ms + 50) / 1000}.{(ms + 50) / 100 % 10}" }

pub table request(trial: Trial) -> Str {
  :lead  => "Look away, and lead it to a line 8 meters off. It follows while you're within 4 meters."
  :stay  => "Go round to a mark behind it, and back to one in front, while it stands."
  :groom => "Brush it, and get more than 3 meters away each time it tosses its head, three times."
}

pub fn missing(obstacle: Obstacle, trial: Trial, evening: Evening) -> Text {
  match obstacle {
    :not_open => "It opens when {trial.lesson.title} reaches {opening_strength}."
    :not_at_work => "The kelpie has to be ashore, and at work."
    :afraid => "It's afraid, so ease off first."
    :too_far => "Come within {asking_range} meters of it."
    :off_middle => "Bring it {if evening.kelpie.position.x < 0.0 { "right" } else { "left" }}, "
      + "to within {middle_range} meters of the beach's middle."
  }
}

// Which way along the beach `place` lies from the player.
pub fn side_of(place: Vector, evening: Evening) -> Str {
  if place.x < evening.player.position.x { "left" } else { "right" }
}

pub fn doing(step: Step, evening: Evening) -> Str {
  if step is :retreat(_, _) { return "tossing its head" }
  if evening.kelpie.behavior == :approach { "following you" } else { evening.kelpie.behavior.doing }
}

pub fn advice(step: Step, evening: Evening) -> Text {
  match step {
    :lead(_, way) => lead_advice(way, evening)
    :go_behind => stay_advice("the mark behind it", evening)
    :come_back => stay_advice("the mark in front", evening)
    :brush(retreats, _) => brush_advice(retreats, evening)
    :retreat(_, _) => retreat_advice(evening)
  }
}

// It can stand too far inland for anyone to get past on that side.
fn open_side(evening: Evening) -> Str {
  inland = evening.kelpie.position.y
  if shore.depth - inland >= inland - shore.waters_edge { "landward" } else { "loch" }
}

fn lead_advice(way: F64, evening: Evening) -> Text {
  side = if way < 0.0 { "left" } else { "right" }
  if evening.player.intent.is_looking { return "Look away, or it won't follow you." }
  if evening.kelpie.distance_to(evening.player) > following_range {
    return "You've left it behind. Go back for it."
  }

  if (evening.player.position.x - evening.kelpie.position.x) * way < 0.0 {
    return "Go past it on the {open_side(evening)} side, and lead it {side}."
  }

  "Lead it {side} to the line, and don't outpace it."
}

fn stay_advice(mark: Str, evening: Evening) -> Text {
  verb = if evening.player.intent.is_looking { "Look away, and go" } else { "Go" }
  "{verb} round on the {open_side(evening)} side, to {mark}."
}

fn brush_advice(retreats: Int, evening: Evening) -> Text {
  if not evening.bond.allows_brush() {
    return "You'll have no brush until it has learned to stand."
  }

  if evening.player.intent.is_looking { return "Look away, or the brush may frighten it." }
  if not evening.player.intent.holds_brush { return "Hold out the brush." }
  if evening.kelpie.behavior != :accept_brush {
    return "Come closer, until it leans into the brush."
  }

  "Keep brushing, and be ready for toss {retreats + 1} of {retreats_needed}."
}

// The beach is so narrow that backing straight away may never get far enough.
fn retreat_advice(evening: Evening) -> Text {
  (kelpie, player) = (evening.kelpie.position, evening.player.position)
  clear = kelpie + (player - kelpie).resized(retreat_gap + 0.2)
  if shore.on_beach(clear) == clear { return "It tosses its head! Back away, out of the circle." }
  "It tosses its head! Hurry {if player.x < kelpie.x { "left" } else { "right" }}, out of the circle."
}

pub fn praise(trial: Trial, ms: Int) -> Text {
  "You passed {trial.title} in {seconds(ms)} seconds. It's {trial.shape}!"
}

// Why the last trial failed, while that's still news.
pub fn fresh_failure(evening: Evening) -> Text? {
  if evening.elapsed_ms - evening.failed_at_ms >= news_ms { return none }
  reason(try evening.failure)
}

fn reason(failure: Failure) -> Text {
  match failure {
    :fear => "Failed: it took fright."
    :dark => "Failed: the dark came first."
    :distracted(vice) => "Failed: its attention ran out, and it turned to {vice.doing}."
    :too_slow => "Failed: you didn't get clear of its toss."
  }
}
