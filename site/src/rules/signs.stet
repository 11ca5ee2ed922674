// The kelpie's body language, which is all that the player has to judge an offer by.
import json { Json }

pub table Part | title: Str {
  ears         | "Ears"
  tail         | "Tail"
  weight       | "Weight"
}

pub table Sign   | part: Part | is_warning: Bool | title: Str {
  ears_pricked   | :ears      | false            | "Ears pricked"
  ears_lolling   | :ears      | false            | "Ears lolling"
  ears_pinned    | :ears      | true             | "Ears pinned"
  ears_flicking  | :ears      | true             | "Ears flicking"
  tail_loose     | :tail      | false            | "Tail loose"
  tail_carried   | :tail      | false            | "Tail carried"
  tail_lashing   | :tail      | true             | "Tail lashing"
  tail_clamped   | :tail      | true             | "Tail clamped"
  tail_plaited   | :tail      | false            | "Tail plaited"
  weight_square  | :weight    | false            | "Standing square"
  weight_resting | :weight    | false            | "Resting a hoof"
  weight_coiled  | :weight    | true             | "Coiled to spring"
  weight_tipping | :weight    | true             | "Tipping forward"
}

pub Sign is Json

pub table meaning(sign: Sign) -> Str {
  :ears_pricked   => "Both up and steady. Its mind is on you."
  :ears_lolling   => "Drooping to either side. It has no plans."
  :ears_pinned    => "Flat to the neck, as they are when it dives."
  :ears_flicking  => "Never still. It's listening for witnesses."
  :tail_loose     => "Hanging easily, with a slow sway."
  :tail_carried   => "Held out in a steady arch. It's pleased."
  :tail_lashing   => "Whipping about like an eel. It can hardly wait."
  :tail_clamped   => "Tucked between its legs, like a secret."
  :tail_plaited   => "Neat and still. That's your own work."
  :weight_square  => "Level on all four feet, and going nowhere."
  :weight_resting => "One hind hoof cocked. Nothing bolts like that."
  :weight_coiled  => "Sunk back on its haunches, ready to launch."
  :weight_tipping => "Leaning out and pawing. Half of it has left."
}

// Picks one of a part's two warnings, or one of the two good signs that it can make by itself.
pub table sign_for(part: Part, is_warning: Bool, coin: Bool) -> Sign {
  :ears   | false | false => :ears_pricked
  :ears   | false | true  => :ears_lolling
  :ears   | true  | false => :ears_pinned
  :ears   | true  | true  => :ears_flicking
  :tail   | false | false => :tail_loose
  :tail   | false | true  => :tail_carried
  :tail   | true  | false => :tail_lashing
  :tail   | true  | true  => :tail_clamped
  :weight | false | false => :weight_square
  :weight | false | true  => :weight_resting
  :weight | true  | false => :weight_coiled
  :weight | true  | true  => :weight_tipping
}
