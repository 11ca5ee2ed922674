// How the kelpie feels: its trust, which lasts, and its mood, which doesn't.

pub type Trust = Int where 0 <= it <= 100

// The moods run from worst to best.
pub table Mood | goodwill: i8 | patience: i8 {
  stormy       | 0            | -5
  impish       | 4            | 0
  curious      | 14           | 2
  placid       | 22           | 6
}

pub table sweetened(mood: Mood) -> Mood {
  :stormy             => :impish
  :impish             => :curious
  :curious or :placid => :placid
}

// The most pressure that the kelpie bears without growing afraid.
pub fn tolerance(trust: Trust, mood: Mood) -> Int { 56 + trust / 3 + Int(mood.patience) }

// Of a hundred offers, how many would be honest.
pub fn honesty(trust: Trust, mood: Mood) -> Int { 2 + trust / 2 + Int(mood.goodwill) }
