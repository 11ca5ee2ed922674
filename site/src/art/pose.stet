// How the kelpie holds itself. A pose is all numbers, so that one can melt into the next.
import ../rules/habits { Behavior }
import ../rules/signs { Sign }

// Lengths are in centimeters, angles are in radians, and the rest run from 0 to 1.
pub data Pose {
  // The body leans forward, sinks at the hips, and pitches up in front.
  lean: F64 = 0.0,
  crouch: F64 = 0.0,
  pitch: F64 = 0.0,
  // The neck is measured up from level, and the face down from it.
  neck: F64 = 0.92,
  face: F64 = 0.8,
  // The ears are measured forward from upright.
  ears: F64 = 0.2,
  ear_droop: F64 = 0.0,
  ear_flick: F64 = 0.0,
  // The tail is measured back from hanging straight down.
  tail_root: F64 = 0.85,
  tail_tip: F64 = -0.1,
  tail_lash: F64 = 0.0,
  // This is 0 or 1, and doesn't melt. A plait hangs straight, whatever the tail's numbers say.
  plait: F64 = 0.0,
  resting: F64 = 0.0,
  pawing: F64 = 0.0,
  rearing: F64 = 0.0,
  walking: F64 = 0.0,
  galloping: F64 = 0.0,
  drowsy: F64 = 0.0,
  tossing: F64 = 0.0,
}

pub Pose is vector

pub fn Pose.is_plaited(self) -> Bool { @plait > 0.5 }

pub fn Pose.doing(behavior: Behavior) -> Pose {
  match behavior {
    :approach => Pose { neck: 0.5, face: 0.6, ears: 0.45, tail_root: 1.2 }
    :stand => Pose {}
    :accept_brush => Pose {
      lean: 4.0,
      neck: 0.42,
      face: 1.25,
      ears: 0.3,
      ear_droop: 0.8,
      drowsy: 1.0,
    }
    :graze => Pose { pitch: -0.025, neck: -0.72, face: 1.35, ears: 0.5 }
    :shy => Pose {
      lean: -12.0,
      crouch: 8.0,
      pitch: 0.09,
      neck: 1.28,
      face: 0.4,
      ears: -0.9,
      tail_root: 0.6,
    }
    :rear => Pose {
      crouch: 16.0,
      pitch: 0.72,
      neck: 1.4,
      face: 0.45,
      ears: -1.1,
      tail_root: 1.5,
      tail_tip: 0.6,
      rearing: 1.0,
    }
  }
}

// It flings its nose in the air, and shakes its head.
pub const toss = Pose { neck: 1.25, face: -0.15, ears: -0.8, tail_root: 1.4, tossing: 1.0 }

// Every offer begins from the same bow. Only the signs change it, and each changes its own part.
pub fn Pose.offering(signs: [Sign]) -> Pose {
  var pose = Pose { neck: 0.62, face: 1.05 }
  for sign in signs { pose = pose.showing(sign) }
  pose
}

fn Pose.showing(self, sign: Sign) -> Pose {
  match sign {
    :ears_pricked => Pose { ..self, ears: 0.35 }
    :ears_lolling => Pose { ..self, ear_droop: 1.0 }
    :ears_pinned => Pose { ..self, ears: -1.6 }
    :ears_flicking => Pose { ..self, ears: -0.3, ear_flick: 1.0 }
    :tail_loose | :weight_square => self
    :tail_carried => Pose { ..self, tail_root: 2.9, tail_tip: 0.0 }
    :tail_lashing => Pose { ..self, tail_root: 1.4, tail_tip: 1.3, tail_lash: 1.0 }
    :tail_clamped => Pose { ..self, tail_root: 0.9, tail_tip: -1.35 }
    :tail_plaited => Pose { ..self, plait: 1.0 }
    :weight_resting => Pose { ..self, crouch: 3.0, pitch: 0.03, resting: 1.0 }
    :weight_coiled => Pose { ..self, lean: -26.0, crouch: 30.0, pitch: 0.22 }
    :weight_tipping => Pose { ..self, lean: 26.0, pitch: -0.03, pawing: 1.0 }
  }
}

// Sets the legs going, for a speed in meters a second.
pub fn Pose.moving(self, speed: F64) -> Pose {
  if speed < 2.5 { return Pose { ..self, walking: min(1.0, speed * 3.0) } }
  Pose {
    ..self,
    walking: 1.0,
    galloping: 1.0,
    neck: 0.6,
    face: 0.65,
    tail_root: 2.0,
    tail_tip: 1.3,
    tail_lash: 0.3,
  }
}
