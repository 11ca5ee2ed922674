// The three trials: when each opens, how long it allows, and the times that they've been passed in.
import json { Json }
import ./habits { Behavior, Habits }

// A trial opens when its lesson is this strong.
pub const opening_strength = 60

// `shape` is what the kelpie becomes on a pass.
pub table Trial | title: Str | lesson: Behavior | shape: Str {
  lead          | "Lead"     | :approach        | "an otter"
  stay          | "Stay"     | :stand           | "a heron"
  groom         | "Groom"    | :accept_brush    | "a seal"
}

pub fn Trial.is_open(self, habits: Habits) -> Bool { habits.strength(@lesson) >= opening_strength }

// A tie goes to ignoring, and then to shying.
pub fn strongest_vice(habits: Habits) -> Behavior {
  if habits.graze >= max(habits.shy, habits.rear) { return :graze }
  if habits.shy >= habits.rear { :shy } else { :rear }
}

// How long the kelpie will attend to this trial.
pub fn Trial.attention_ms(self, habits: Habits) -> Int {
  spec lesson = match self {
    :lead => habits.approach
    :stay => habits.stand
    :groom => habits.accept_brush
  }

  claim result == max(3000, 250 * (lesson - max(habits.graze, max(habits.shy, habits.rear))))

  max(3000, 250 * (habits.strength(@lesson) - habits.strength(strongest_vice(habits))))
}

// These are in milliseconds. A trial has been passed if it has one.
pub data BestTimes is Json { lead: u32? = none, stay: u32? = none, groom: u32? = none }

pub fn BestTimes.ms(self, trial: Trial) -> u32? {
  match trial {
    :lead => @lead
    :stay => @stay
    :groom => @groom
  }
}

pub fn BestTimes.record(edit self, trial: Trial, ms: u32) {
  best = min(ms, @ms(trial) else ms)
  match trial {
    :lead => @lead = best
    :stay => @stay = best
    :groom => @groom = best
  }
}
