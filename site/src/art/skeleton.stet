// Where a pose puts the kelpie's joints. It faces right, and the origin is on the ground beneath
// it.
import math { tau }
import ../rules/vector { Vector, xy }
import ./pose { Pose }

const resting_hip = xy(-58.0, -118.0)
const resting_dock = xy(-80.0, -141.0)

// `stride` counts the strides that it has taken, and `time` is in seconds.
pub data Skeleton { pose: Pose, stride: F64 = 0.0, time: F64 = 0.0 }

// The beats say how far through a stride each hoof falls.
pub table Leg | is_fore: Bool | stance: F64 | walk_beat: F64 | gallop_beat: F64 {
  far_hind    | false         | -56.0       | 0.5            | 0.62
  far_fore    | true          | 62.0        | 0.25           | 0.14
  near_hind   | false         | -76.0       | 0.0            | 0.5
  near_fore   | true          | 46.0        | 0.75           | 0.0
}

// `toe` is how far the hoof is tipped onto its point.
pub data Joints { top: Vector, middle: Vector, fetlock: Vector, toe: F64 }

pub fn Skeleton.pitch(self) -> F64 {
  @pose.pitch
    + 0.07 * @pose.galloping * (@stride * tau).cos()
    + 0.05 * @pose.rearing * (@time * 3.0).sin()
}

// Where a point of the resting body has moved to.
pub fn Skeleton.body(self, point: Vector) -> Vector {
  breath = 0.7 * (@time * 1.6).sin()
  bob = 1.5 * @pose.walking * (1.0 + (2.0 * @stride * tau).sin())
  resting_hip
    + xy(@pose.lean, @pose.crouch + breath + bob)
    + (point - resting_hip).turned(-@pitch())
}

pub fn Skeleton.hip(self) -> Vector { @body(resting_hip) }

pub fn Skeleton.seat(self) -> Vector { @body(xy(0.0, -146.0)) }

// The top of the head, between the ears.
pub fn Skeleton.poll(self) -> Vector {
  nod = 0.02 * (@time * 1.1).sin() + 0.04 * @pose.walking * (2.0 * @stride * tau).sin()
  shake = 0.16 * @pose.tossing * (@time * 15.0).sin()
  @body(xy(50.0, -134.0)) + xy(86.0, 0.0).turned(nod + shake - @pose.neck)
}

// A point on the top of the neck, from 0 at the withers to 1 at the poll.
pub fn Skeleton.crest(self, along: F64) -> Vector {
  withers = @body(xy(20.0, -148.0))
  chord = @poll() - withers
  arch = (86.0 * along + 50.0 * max(0.0, 0.5 - @pose.neck)) * along * (1.0 - along)
  withers + chord * along + chord.perpendicular().resized(arch)
}

pub fn Skeleton.joints(self, leg: Leg) -> Joints {
  (fetlock, toe) = @footfall(leg)
  swing = xy((fetlock.x - leg.stance - @pose.lean) * 0.25 * (1.0 - @pose.rearing), 0.0)
  if leg.is_fore {
    elbow = @body(xy(leg.stance * 0.5 + 26.0, -94.0)) + swing
    return Joints { top: elbow, middle: hinge(elbow, fetlock, 43.0, 34.0, 1.0), fetlock, toe }
  }

  stifle = @body(xy(leg.stance * 0.5 - 17.0, -90.0)) + swing
  Joints { top: stifle, middle: hinge(stifle, fetlock, 42.0, 39.0, -1.0), fetlock, toe }
}

fn Skeleton.footfall(self, leg: Leg) -> (Vector, F64) {
  beat = tau * (@stride + leg.walk_beat + (leg.gallop_beat - leg.walk_beat) * @pose.galloping)
  lift = max(0.0, beat.cos()) * @pose.walking * (11.0 + 26.0 * @pose.galloping)
  reach = beat.sin() * @pose.walking * (20.0 + 24.0 * @pose.galloping)
  var fetlock = xy(leg.stance + reach, -16.0 - lift)
  if leg == :near_hind { fetlock += xy(30.0, -9.0) * @pose.resting }
  if leg == :far_hind { fetlock.x -= 24.0 * @pose.resting }
  if leg == :near_fore {
    fetlock += (xy(56.0, -22.0) + xy(13.0, 0.0).turned(@time * 6.0)) * @pose.pawing
  }

  if leg.is_fore {
    flailing = @body(xy(74.0, -50.0)) + xy(13.0, 0.0).turned(@time * 6.0 + leg.walk_beat * tau)
    fetlock += (flailing - fetlock) * @pose.rearing
  } else {
    fetlock.x += 30.0 * @pose.rearing
  }

  (fetlock, min(1.2, (-16.0 - fetlock.y) / 9.0))
}

// The joint between two bones that reach from `from` to `to`. It bends forward if `side` is 1.
fn hinge(from: Vector, to: Vector, upper: F64, lower: F64, side: F64) -> Vector {
  span = to - from
  distance = max(1.0, span.length())
  along = (upper * upper - lower * lower + distance * distance) / (2.0 * distance)
  out = max(0.0, upper * upper - along * along).sqrt()
  from + span.resized(along) + span.perpendicular().resized(out * side)
}

// The line of one lock of the tail. `spread` runs from -1 to 1 across the locks.
pub fn Skeleton.tail(self, spread: F64) -> List<Vector> {
  if @pose.is_plaited() { return @plait() }
  var point = @body(resting_dock), spine: List<Vector> = [point]
  for segment in 0..9 {
    along = F64(segment) / 8.0
    curve = @pose.tail_root + (@pose.tail_tip - @pose.tail_root) * along * (2.0 - along)
    sway = 0.13 * (@time * 1.4 - along * 4.0 + spread * 2.0).sin() + 0.26 * spread
    lash = @pose.tail_lash * (0.5 + along) * (@time * 8.0 - along * 3.5).sin()
    point += xy(0.0, 12.5 - 2.0 * spread.abs()).turned(curve + sway * along + lash)
    spine.push(point)
  }

  spine
}

// The knots of a plait, from the root of the tail to the ribbon. They go out just far enough to
// clear the rump, and then straight down.
pub fn Skeleton.plait(self) -> List<Vector> {
  root = @body(resting_dock)
  [root, root + xy(-12.0, 2.0)]
    + List.filled_by(7, knot => root + xy(-22.0, 11.0 + 11.0 * F64(knot)))
}
