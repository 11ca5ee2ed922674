// The offer of a ride, which may be a trick.
import random { Rng }
import ./signs { Part, Sign, sign_for }
import ./temper { Mood, Trust, honesty }

// The luck in a decision. A low whim leans toward honesty.
pub type Whim = Int where 0 <= it < 100

// Only this file can make an Offer, and nothing changes one once it's made.
pub type Offer {
  // It keeps what it was decided by, so that a claim can say where those came from.
  pub readonly trust: Trust,
  pub readonly mood: Mood,
  pub readonly whim: Whim,
  pub readonly is_honest: Bool,
  pub readonly ears: Sign,
  pub readonly tail: Sign,
  pub readonly weight: Sign,
}
  claim @is_honest == means_well(@trust, @mood, @whim)
  claim @ears.part == :ears and @tail.part == :tail and @weight.part == :weight
  // Every false offer shows at least two warning signs.
  claim @is_honest or warnings_among(@ears, @tail, @weight) >= 2
  // Nobody who counts the signs correctly is led to refuse an honest ride.
  claim not @is_honest or warnings_among(@ears, @tail, @weight) <= 1

fn warnings_among(ears: Sign, tail: Sign, weight: Sign) -> Int {
  Int(ears.is_warning) + Int(tail.is_warning) + Int(weight.is_warning)
}

pub fn Offer.warnings(self) -> Int { warnings_among(@ears, @tail, @weight) }

// The picture and its description are both made from this list.
pub fn Offer.signs(self) -> List<Sign> {
  claim result.map(sign => sign.part) == [:ears, :tail, :weight]
  claim (result.count(sign => sign.is_warning) >= 2) == not @is_honest

  [@ears, @tail, @weight]
}

pub fn means_well(trust: Trust, mood: Mood, whim: Whim) -> Bool { whim < honesty(trust, mood) }

const odd_parts: List<Part?> = [:ears, :tail, :weight, none]

// Whether a part that's free to move shows a warning.
table warns(is_honest: Bool, is_plaited: Bool, is_odd_part: Bool) -> Bool {
  true  | _     | true  => true
  true  | _     | false => false
  false | false | true  => false
  false | false | false => true
  // A plaited tail can't warn, so both of the other parts have to.
  false | true  | _     => true
}

// The kelpie makes up its mind first, and its body follows. `rng` only picks which signs show.
pub fn Offer.decide(
  trust: Trust,
  mood: Mood,
  whim: Whim,
  edit rng: Rng,
  is_plaited: Bool = false,
) -> Offer {
  claim result.trust == trust and result.mood == mood and result.whim == whim
  claim (result.tail == :tail_plaited) == is_plaited

  // A plait never hides a trick. Its two warnings are in the parts that can still move.
  claim if is_plaited and not result.is_honest {
    result.ears.is_warning and result.weight.is_warning
  }

  is_honest = means_well(trust, mood, whim)

  // One part may disagree with the other two, so no single sign is enough to go by.
  odd_part = odd_parts[rng.below(odd_parts.size)]

  // The tail is rolled for even if it's plaited, so that a plait doesn't change the luck to come.
  ears = sign_for(:ears, warns(is_honest, is_plaited, odd_part == :ears), rng.chance(0.5))
  free_tail = sign_for(:tail, warns(is_honest, is_plaited, odd_part == :tail), rng.chance(0.5))
  weight = sign_for(:weight, warns(is_honest, is_plaited, odd_part == :weight), rng.chance(0.5))
  tail = if is_plaited { Sign.tail_plaited } else { free_tail }
  Offer { trust, mood, whim, is_honest, ears, tail, weight }
}

// Winning its trust or sweetening its mood never turns an honest offer into a trick.
pub proof fn kindness_never_backfires(less: Trust, more: Trust, mood: Mood, whim: Whim) {
  claim if less <= more and means_well(less, mood, whim) {
    means_well(more, mood, whim) and means_well(more, temper.sweetened(mood), whim)
  }
}

// Two more points of trust, or the next better mood, turns some trick into an honest offer.
pub proof fn trust_and_mood_both_count(less: Trust, more: Trust, mood: Mood) {
  claim if less + 2 <= more {
    any whim: Whim {
      means_well(more, mood, whim) and not means_well(less, mood, whim)
    }
  }

  claim if mood != :placid {
    any whim: Whim {
      means_well(less, temper.sweetened(mood), whim) and not means_well(less, mood, whim)
    }
  }
}

// The page shows trust and mood, so they mustn't give the answer away.
pub proof fn either_is_possible(trust: Trust, mood: Mood) {
  claim means_well(trust, mood, 0) and not means_well(trust, mood, 99)
}
