import random
import ../rules/bond { Bond }
import ../rules/evening { Phase }
import ../rules/habits { Behavior }
import ../rules/offer { Offer, Whim }
import ../rules/rides { Outcome, Verdict }

test "an offer's pose is its signs, and nothing shows beforehand" (whim: Whim, seed: u8) {
  var rng = random.new(seed)
  offer = Offer.decide(50, :curious, whim, edit rng)
  evening = Evening.begin(Bond {}, 1)
  expect pose_in(Evening { ..evening, phase: :sidling(offer) }) == Pose {}
  expect pose_in(Evening { ..evening, phase: :offering(offer) })
    == Pose.offering([offer.ears, offer.tail, offer.weight])
}

test "a trick goes under the water, and the crossing goes over it" {
  var rng = random.new(1), evening = Evening.begin(Bond {}, 1)
  offer = Offer.decide(50, :curious, 0, edit rng)
  outcome: Outcome = each(:soaked, :crossed)
  evening.phase = :over(Verdict { offer, outcome })
  expect (depth_in(evening) == 0.0) == (outcome == :crossed)
}

// Where each point of the tail is, in whole millimeters from its root.
fn hang(bones: Skeleton) -> List<(F64, F64)> {
  tail = [-1.0, 0.0, 1.0].flat_map(spread => bones.tail(spread))
  tail.map(
    point => ((10.0 * (point.x - tail[0].x)).round(), (10.0 * (point.y - tail[0].y)).round())
  )
}

test "a plait hangs straight and still in every frame, whatever the kelpie is doing" (
  whim: Whim,
  seed: u8,
  behavior: Behavior,
) {
  var evening = Evening { ..Evening.begin(Bond {}, seed), is_plaited: true }
  offer = Offer.decide(50, :curious, whim, edit evening.rng, is_plaited: true)
  verdict = Verdict { offer, outcome: :saw_through }
  evening.kelpie.behavior = behavior
  evening.kelpie.velocity.x = each(0.0, 0.55, 4.5)
  evening.phase = each<Phase>(
    :working,
    :on_trial(:retreat(0, 0), 0),
    :sidling(offer),
    :offering(offer),
    :riding(verdict, xy(0.0, 0.0)),
    :judged(verdict),
    :leaving,
  )

  var creature = Creature {}
  for frame in 0..20 {
    creature.follow(evening, F64(frame) / 20.0, 0.05)
    expect hang(creature.bones) == hang(Skeleton { pose: Pose { plait: 1.0 } })
    knots = creature.bones.plait()
    expect knots[2..].all(knot => knot.x == knots[2].x and knot.y < -20.0)
  }
}

test "a bolt shakes the plait out in the very next frame" {
  var evening = Evening { ..Evening.begin(Bond {}, 1), phase: :working, is_plaited: true }
  var creature = Creature {}
  creature.follow(evening, 1.0, 1.0)
  expect creature.bones.pose.is_plaited()
  creature.follow(Evening { ..evening, phase: :bolting, is_plaited: false }, 1.001, 0.001)
  expect not creature.bones.pose.is_plaited()
}
