import random
import ../rules/bond { Bond }
import ../rules/offer { Offer, Whim }

test "an offer's pose is its signs, and nothing shows beforehand" (whim: Whim, seed: u8) {
  var rng = random.new(seed)
  offer = Offer.decide(50, :curious, whim, edit rng)
  evening = Evening.begin(Bond {}, 1)
  expect pose_in(Evening { ..evening, phase: :sidling(offer) }) == Pose {}
  expect pose_in(Evening { ..evening, phase: :offering(offer) })
    == Pose.offering([offer.ears, offer.tail, offer.weight])
}
