// The course of an offer, from the kelpie's sidling up to the end of the ride.
import ./evening { Evening }
import ./offer { Offer, means_well }
import ./shore
import ./trials { BestTimes }
import ./vector { Vector, xy }

// It makes its offer from this many meters off, so that the whole of it can be seen.
const offering_gap = 2.8

// An offer can't be answered until it has shown for this long. Its signs take a moment to draw, and
// a press that comes sooner was meant for something else.
const study_ms = 1000

pub table Outcome | trust_change: i8 | ends_evening: Bool {
  soaked          | -6               | true
  saw_through     | 3                | false
  snubbed         | -3               | false
  carried         | 6                | false
  crossed         | 10               | true
}

pub table outcome_of(is_accepted: Bool, is_honest: Bool, is_gentle: Bool) -> Outcome {
  true  | false | _     => :soaked
  false | false | _     => :saw_through
  false | true  | _     => :snubbed
  true  | true  | false => :carried
  true  | true  | true  => :crossed
}

// Nobody is soaked without having had two warnings and climbed on anyway.
pub proof fn soakings_are_fair(offer: Offer, is_accepted: Bool, is_gentle: Bool) {
  claim (outcome_of(is_accepted, offer.is_honest, is_gentle) == :soaked)
    == (is_accepted and offer.warnings() >= 2)
}

// An offer that has been answered.
pub data Verdict { offer: Offer, outcome: Outcome }

spec fn has_passed_all(times: BestTimes) -> Bool {
  times.lead is not none and times.stay is not none and times.groom is not none
}

// An evening's first offer falls due after 25 seconds, even on the very first. A gentle kelpie has
// nothing left to learn or to show, so it offers sooner and more often.
pub fn is_due(evening: Evening) -> Bool {
  // The quicker offers wait for all three trials.
  claim if result and not has_passed_all(evening.bond.best_times) {
    evening.elapsed_ms >= (if evening.last_offer_ms is some(ms) { ms + 35_000 } else { 25_000 })
  }

  gap_ms = if evening.bond.is_gentle() { 12_000 } else { 35_000 }
  evening.elapsed_ms >= (evening.last_offer_ms.map(ms => ms + gap_ms) else min(gap_ms, 25_000))
}

spec fn next_roll(evening: Evening) -> Int {
  var dice = evening.rng
  dice.below(100)
}

pub fn plan_offer(edit evening: Evening) {
  // The kelpie goes by its own trust and mood, and nothing shows yet.
  claim evening.phase is :sidling(planned)
    and planned.is_honest
      == means_well(old evening.bond.trust, old evening.mood, next_roll(old evening))
  claim evening.bond == old evening.bond and evening.mood == old evening.mood

  whim = evening.rng.below(100)
  offer = Offer.decide(
    evening.bond.trust,
    evening.mood,
    whim,
    edit evening.rng,
    is_plaited: evening.is_plaited,
  )
  evening.last_offer_ms = evening.elapsed_ms
  evening.player.halt()
  evening.break_off(:sidling(offer))
}

pub fn sidle(edit evening: Evening, offer: Offer, seconds: F64) {
  place = evening.kelpie.place_beside(evening.player, offering_gap)
  if evening.kelpie.run_to(place, 1.9, seconds) {
    evening.kelpie.settle(evening.player)
    evening.phase = :offering(offer)
    evening.offer_shown_ms = 0
  }
}

pub fn awaits_answer(evening: Evening) -> Bool {
  evening.phase is :offering(_) and evening.offer_shown_ms >= study_ms
}

// Does nothing unless an offer is waiting for its answer.
pub fn answer(edit evening: Evening, is_accepted: Bool) {
  // The answer is judged by the offer that was shown, whatever the kelpie feels by now. None counts
  // until the player has had a second in which to see its signs.
  claim if old evening.phase is :offering(shown) and old evening.offer_shown_ms >= 1000 {
    evening.phase.verdict() == Verdict {
      offer: shown,
      outcome: outcome_of(is_accepted, shown.is_honest, (old evening.bond).is_gentle()),
    }
  } else {
    identical(evening, old evening)
  }

  // No ride crosses the loch until all three trials are passed, and no answer passes one.
  claim if not has_passed_all(old evening.bond.best_times) {
    evening.bond.has_crossed == old evening.bond.has_crossed
      and (evening.phase.verdict()?.outcome != :crossed or identical(evening, old evening))
  }

  claim evening.bond.best_times == old evening.bond.best_times

  // Refusing isn't a release.
  claim evening.bond.habits == old evening.bond.habits
  claim evening.tension == old evening.tension

  // No answer makes a plait or undoes one, and a plait has no say in what the answer earns.
  claim evening.is_plaited == old evening.is_plaited and evening.mood == old evening.mood
  claim if old evening.phase is :offering(_) and evening.phase.verdict() is some(verdict) {
    evening.bond.trust == (old evening.bond.trust + Int(verdict.outcome.trust_change)).clamp(0, 100)
  }

  :offering(offer) = evening.phase else return
  if not awaits_answer(evening) { return }
  outcome = outcome_of(is_accepted, offer.is_honest, evening.bond.is_gentle())
  verdict = Verdict { offer, outcome }
  evening.bond.remember(verdict)
  evening.phase = if is_accepted {
    :riding(verdict, destination(outcome, evening.kelpie.position))
  } else {
    :judged(verdict)
  }
}

fn destination(outcome: Outcome, from: Vector) -> Vector {
  way = if from.x > 0.0 { -1.0 } else { 1.0 }
  match outcome {
    :soaked => xy(from.x + way * 7.0, -2.6)
    :crossed => xy(from.x + way * 24.0, -7.0)
    else => shore.in_range(xy(from.x + way * 10.0, 0.0))
  }
}

pub fn ride(edit evening: Evening, verdict: Verdict, goal: Vector, seconds: F64) {
  speed = if verdict.outcome == :soaked { 4.5 } else { 3.0 }
  has_arrived = evening.kelpie.run_to(goal, speed, seconds)
  evening.player.position = evening.kelpie.position
  if not has_arrived { return }

  // A trick pitches the rider over its head, and an honest ride sets them down on the beach.
  ahead = xy(evening.kelpie.facing * offering_gap, 0.0)
  if verdict.outcome == :soaked { evening.player.position += ahead }
  if verdict.outcome == :carried { evening.player.position -= ahead }
  evening.kelpie.settle(evening.player)
  evening.phase = :judged(verdict)
}

// Goes on from a verdict that the player has read.
pub fn carry_on(edit evening: Evening) {
  // It teaches nothing, and leaves no hold for the next moment to release.
  claim evening.bond == old evening.bond and evening.mood == old evening.mood
  claim evening.tension == old evening.tension

  // A plait outlasts the ride.
  claim evening.is_plaited == old evening.is_plaited

  // It leads home or back to work, and never to an offer.
  claim if old evening.phase is :judged(shown) {
    evening.phase == (if shown.outcome is :soaked | :crossed { :over(shown) } else { :working })
  } else {
    identical(evening, old evening)
  }

  :judged(verdict) = evening.phase else return
  if verdict.outcome.ends_evening { evening.phase = :over(verdict) } else { evening.resume_work() }
}
