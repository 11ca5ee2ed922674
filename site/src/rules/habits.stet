// What the kelpie can do, and how strongly it has learned to do each thing.
import json { Json }

pub const full_strength = 100

// A lesson counts as learned from this strength up.
pub const learned_strength = 80

pub type Strength = Int where 0 <= it <= full_strength

// The lessons are what the player is trying to teach. The others are vices, which the kelpie learns
// just as readily.
pub table Behavior | title: Str         | doing: Str               | is_lesson: Bool {
  approach         | "Approach"         | "coming closer"          | true
  stand            | "Stand"            | "standing still"         | true
  accept_brush     | "Accept the brush" | "leaning into the brush" | true
  graze            | "Ignore you"       | "ignoring you"           | false
  shy              | "Shy away"         | "shying away"            | false
  rear             | "Rear"             | "rearing"                | false
}

// The defaults are the habits of a wild kelpie.
pub data Habits is Json {
  approach: Strength = 20,
  stand: Strength = 20,
  accept_brush: Strength = 15,
  graze: Strength = 20,
  shy: Strength = 16,
  rear: Strength = 10,
}

pub fn Habits.strength(self, behavior: Behavior) -> Strength {
  match behavior {
    :approach => @approach
    :stand => @stand
    :accept_brush => @accept_brush
    :graze => @graze
    :shy => @shy
    :rear => @rear
  }
}

pub fn Habits.has_learned(self, behavior: Behavior) -> Bool {
  @strength(behavior) >= learned_strength
}

// A kelpie takes in less each time that a behavior is rewarded on the same evening, which is why
// gentling one takes many.
table gain(earlier_rewards: Int) -> Int {
  0    => 8
  1    => 6
  2    => 5
  3    => 4
  4    => 3
  5    => 2
  else => 1
}

// Strengthens one behavior, and returns by how much.
pub fn Habits.reinforce(edit self, behavior: Behavior, earlier_rewards: Int) -> Int {
  claim every other: Behavior {
    other == behavior or @strength(other) == (old self).strength(other)
  }

  claim @strength(behavior) == (old self).strength(behavior) + result
  claim result > 0 or (result == 0 and @strength(behavior) == full_strength)

  added = min(gain(earlier_rewards), full_strength - @strength(behavior))
  match behavior {
    :approach => @approach += added
    :stand => @stand += added
    :accept_brush => @accept_brush += added
    :graze => @graze += added
    :shy => @shy += added
    :rear => @rear += added
  }

  added
}

// Overnight each vice fades toward its wild strength, so that no mistake is forever.
pub fn Habits.sleep(edit self) {
  claim every behavior: Behavior { @strength(behavior) <= (old self).strength(behavior) }
  claim every lesson: Behavior {
    if lesson.is_lesson { @strength(lesson) == (old self).strength(lesson) }
  }

  wild = Habits {}
  @graze = faded(@graze, wild.graze)
  @shy = faded(@shy, wild.shy)
  @rear = faded(@rear, wild.rear)
}

fn faded(strength: Strength, wild: Strength) -> Strength {
  if strength > wild { wild + (strength - wild) * 2 / 3 } else { strength }
}
