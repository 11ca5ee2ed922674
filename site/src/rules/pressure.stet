// How hard the player presses on the kelpie, and when that counts as easing off.

pub type Pressure = Int where 0 <= it <= 100

// The kelpie pays no attention to less pressure than this.
pub const noticed_pressure = 30

// Pressure has to be noticed for this long before its release means anything.
pub const hold_ms = 1500

// Easing off by this much is a release. It's more than a walk adds, so that walking up to the
// kelpie and stopping isn't one.
const release_drop = 12

pub table Pace | title: Str | meters_a_second: F64 | push: Int {
  creep        | "Creep"    | 0.6                  | 3
  walk         | "Walk"     | 1.3                  | 10
  stride       | "Stride"   | 2.6                  | 28
}

// Which way the player is moving, as the kelpie sees it.
pub type Heading = toward | neither | away

// Everything about the player that the kelpie feels.
pub data Stance {
  distance_cm: u16,
  heading: Heading = :neither,
  pace: Pace = :walk,
  is_looking: Bool = false,
  is_behind: Bool = false,
  blocks_loch: Bool = false,
  holds_brush: Bool = false,
}

pub fn Stance.pressure(self) -> Pressure {
  var manner = 0
  if @is_looking { manner += 24 }
  if @is_behind { manner += 10 }
  if @blocks_loch { manner += 10 }
  if @holds_brush { manner += 6 }
  if @heading == :toward { manner += @pace.push }

  // The player's manner counts in full within 6 meters, and not at all beyond 8.
  reach_cm = (800 - Int(@distance_cm)).clamp(0, 200)
  relief = if @heading == :away { 16 } else { 0 }
  (closeness(@distance_cm) + manner * reach_cm / 200 - relief).clamp(0, 100)
}

// The same place and heading, with the gaze, the pace and the brush of `other`.
pub fn Stance.in_manner_of(self, other: Stance) -> Stance {
  Stance { ..self, pace: other.pace, is_looking: other.is_looking, holds_brush: other.holds_brush }
}

// Closeness builds slowly from 8 meters, and steeply within 3.
fn closeness(distance_cm: u16) -> Int {
  max(0, 800 - Int(distance_cm)) / 25 + max(0, 300 - Int(distance_cm)) / 8
}

// Nothing that a player does to ease off can press harder.
pub proof fn easing_never_presses(stance: Stance, farther_cm: u16) {
  claim Stance { ..stance, is_looking: false }.pressure() <= stance.pressure()
  claim Stance { ..stance, heading: :away }.pressure() <= stance.pressure()
  claim Stance { ..stance, pace: :creep }.pressure() <= stance.pressure()
  claim if farther_cm >= stance.distance_cm {
    Stance { ..stance, distance_cm: farther_cm }.pressure() <= stance.pressure()
  }
}

// From a standstill, doing as the advice says is always enough. Only pressure that's off the top of
// the gauge can swallow the drop.
pub proof fn advice_always_eases(stance: Stance, tension: Tension) {
  require stance.heading == :neither and 30 <= stance.pressure() < 100
  claim eases_off(tension, stance.pressure(), Stance { ..stance, heading: :away }.pressure())
  claim if stance.is_looking {
    eases_off(tension, stance.pressure(), Stance { ..stance, is_looking: false }.pressure())
  }
}

// What the kelpie has felt lately.
pub data Tension {
  pressure: Pressure = 0,
  held_ms: Int = 0,
  // This is how far the player has eased off from their hardest pressing.
  slack: Size = 0,
}

// Whether easing off now would teach something.
pub fn Tension.is_ready(self) -> Bool { @held_ms >= hold_ms }

// The pressure is falling, and has fallen by 12 since its peak. The claims give their own figures,
// so that a slip in a constant can't change them too.
pub spec fn eases_off(tension: Tension, before: Pressure, after: Pressure) -> Bool {
  after < before and tension.slack + before - after >= 12
}

// Feels a change in the player's stance, and returns whether it was a release. Both pressures are
// measured against the kelpie as it stands now, so that its own moves never count as the player's.
pub fn Tension.feel(
  edit self,
  before: Pressure,
  after: Pressure,
  is_giving_ground: Bool,
  ms: Int,
) -> Bool {
  // A release is exactly an easing off that comes after a whole hold.
  claim result == (old @held_ms >= 1500 and eases_off(old self, before, after))

  // A hold grows with the time that it's felt for, and anything else ends it. Giving ground ends
  // one that's still growing, and leaves a whole one to be released.
  spec may_hold = not is_giving_ground or old @held_ms >= 1500
  claim if after >= 30 and may_hold and not eases_off(old self, before, after) {
    @held_ms == min(old @held_ms + ms, 1500) and @slack == max(0, old @slack + before - after)
  } else {
    @held_ms == 0 and @slack == 0
  }

  @pressure = after
  @slack = max(0, @slack + before - after)
  if after < before and @slack >= release_drop {
    was_ready = @is_ready()
    @held_ms = 0
    @slack = 0
    return was_ready
  }

  if after >= noticed_pressure and (not is_giving_ground or @is_ready()) {
    @held_ms = min(@held_ms + ms, hold_ms)
  } else {
    @held_ms = 0
    @slack = 0
  }

  false
}
