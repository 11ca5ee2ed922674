// The beach, in meters. x runs along it, and y runs inland from the water's edge, so the loch is
// where y is negative.
import ./vector { Vector, xy }

pub const half_length = 11.0
pub const waters_edge = 0.3
pub const depth = 4.0

// Neither the player nor the kelpie walks nearer than this to the middle of the other.
const elbow_room = 1.8

// The nearest place to `point` where the player can stand.
pub fn on_beach(point: Vector) -> Vector {
  xy(point.x.clamp(-half_length, half_length), point.y.clamp(waters_edge, depth))
}

// The kelpie is large, so it keeps further from the edges.
pub fn in_range(point: Vector) -> Vector {
  xy(point.x.clamp(1.0 - half_length, half_length - 1.0), point.y.clamp(0.6, depth - 0.3))
}

// Turns aside a step that would go into whoever is at `other`, or halts it if the edge of `bounds`
// leaves no way round. Someone who is already too close isn't pushed back, since that would count
// as backing away.
pub fn around(other: Vector, from: Vector, to: Vector, bounds: fn(Vector) -> Vector) -> Vector {
  room = min(elbow_room, (from - other).length())
  next = bounds(if (to - other).length() >= room { to } else { other + (to - other).resized(room) })

  // A step that was turned aside may fall short of `room` by a rounding error.
  if (next - other).length() < room - 1e-9 { from } else { next }
}
