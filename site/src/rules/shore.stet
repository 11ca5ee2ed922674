// The beach, in meters. x runs along it, and y runs inland from the water's edge, so the loch is
// where y is negative.
import ./vector { Vector, xy }

pub const half_length = 11.0
pub const depth = 4.0

// The nearest place to `point` where the player can stand.
pub fn on_beach(point: Vector) -> Vector {
  xy(point.x.clamp(-half_length, half_length), point.y.clamp(0.3, depth))
}

// The kelpie is large, so it keeps further from the edges.
pub fn in_range(point: Vector) -> Vector {
  xy(point.x.clamp(1.0 - half_length, half_length - 1.0), point.y.clamp(0.6, depth - 0.3))
}
