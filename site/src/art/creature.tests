import random
import ../rules/bond { Bond }
import ../rules/offer { Offer, Whim }
import ../rules/rides { Outcome, Verdict }

test "an offer's pose is its signs, and nothing shows beforehand" (whim: Whim, seed: u8) {
  var rng = random.new(seed)
  offer = Offer.decide(50, :curious, whim, edit rng)
  evening = Evening.begin(Bond {}, 1)
  expect pose_in(Evening { ..evening, phase: :sidling(offer) }) == Pose {}
  expect pose_in(Evening { ..evening, phase: :offering(offer) })
    == Pose.offering([offer.ears, offer.tail, offer.weight])
}

test "a trick goes under the water, and the crossing goes over it" {
  var rng = random.new(1), evening = Evening.begin(Bond {}, 1)
  offer = Offer.decide(50, :curious, 0, edit rng)
  outcome: Outcome = each(:soaked, :crossed)
  evening.phase = :over(Verdict { offer, outcome })
  expect (depth_in(evening) == 0.0) == (outcome == :crossed)
}
