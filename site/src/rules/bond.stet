// What lasts between the player and the kelpie from one evening to the next.
import json { Json }
import ./habits { Behavior, Habits }
import ./rides { Verdict }
import ./signs { Sign }
import ./temper { Trust }
import ./trials { BestTimes, Trial }

// The kelpie needs this much trust before it will carry anyone across the loch.
pub const crossing_trust = 75

pub data Bond is Json {
  // This counts the evenings that have begun.
  evenings: u32 = 0,
  trust: Trust = 0,
  habits: Habits = Habits {},
  known_signs: List<Sign> = [],
  offers: u32 = 0,
  offers_read_right: u32 = 0,
  soakings: u32 = 0,
  has_crossed: Bool = false,
  best_times: BestTimes = BestTimes {},
}

pub fn Bond.change_trust(edit self, change: i8) { @trust = (@trust + Int(change)).clamp(0, 100) }

pub fn Bond.allows_brush(self) -> Bool { @habits.has_learned(:stand) }

// Whether it has nothing left to learn.
pub fn Bond.is_schooled(self) -> Bool {
  @trust >= crossing_trust
    and @habits.has_learned(:approach)
    and @habits.has_learned(:stand)
    and @habits.has_learned(:accept_brush)
}

// Whether its next honest ride would cross the loch.
pub fn Bond.is_gentle(self) -> Bool {
  @is_schooled() and @has_passed(:lead) and @has_passed(:stay) and @has_passed(:groom)
}

pub fn Bond.remember(edit self, verdict: Verdict) {
  @change_trust(verdict.outcome.trust_change)
  @offers += 1
  if verdict.outcome is not (:soaked | :snubbed) { @offers_read_right += 1 }
  if verdict.outcome == :soaked { @soakings += 1 }
  if verdict.outcome == :crossed { @has_crossed = true }
  for sign in verdict.offer.signs() {
    if not @known_signs.has(sign) { @known_signs.push(sign) }
  }
}

pub fn Bond.has_passed(self, trial: Trial) -> Bool { @best_times.ms(trial) is not none }

pub fn Bond.pass(edit self, trial: Trial, ms: u32) {
  // Only the first pass earns trust, and only a quicker one replaces a time.
  claim if (old @best_times).ms(trial) is some(best) {
    @trust == old @trust and @best_times.ms(trial) == min(best, ms)
  } else {
    @trust == min(100, old @trust + 5) and @best_times.ms(trial) == ms
  }

  claim every other: Trial {
    other == trial or @best_times.ms(other) == (old @best_times).ms(other)
  }

  if not @has_passed(trial) { @change_trust(5) }
  @best_times.record(trial, ms)
}
