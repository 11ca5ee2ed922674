// What lasts between the player and the kelpie from one evening to the next.
import ./habits { Behavior, Habits }
import ./temper { Trust }

pub data Bond {
  // This counts the evenings that have begun.
  evenings: u32 = 0,
  trust: Trust = 0,
  habits: Habits = Habits {},
}

pub fn Bond.change_trust(edit self, change: i8) { @trust = (@trust + Int(change)).clamp(0, 100) }

pub fn Bond.allows_brush(self) -> Bool { @habits.has_learned(:stand) }
