// A pose with one part of the body put back to how every offer has it.
fn without(part: signs.Part, pose: Pose) -> Pose {
  bow = Pose.offering([])
  match part {
    :ears => Pose { ..pose, ears: bow.ears, ear_droop: 0.0, ear_flick: 0.0 }
    :tail => Pose {
      ..pose,
      tail_root: bow.tail_root,
      tail_tip: bow.tail_tip,
      tail_lash: 0.0,
      plait: 0.0,
    }
    :weight => Pose { ..pose, lean: 0.0, crouch: 0.0, pitch: 0.0, resting: 0.0, pawing: 0.0 }
  }
}

test "a sign moves only its own part of the body" (sign: Sign) {
  expect without(sign.part, Pose.offering([sign])) == Pose.offering([])
}

test "no two signs of one part look alike" {
  (one, other) = (each(Sign.all), each(Sign.all))
  if one != other and one.part == other.part {
    expect Pose.offering([one]) != Pose.offering([other])
  }
}
