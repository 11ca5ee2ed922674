// Where a mouse or a finger that's held on the beach takes the player.
import ./art/camera { Camera }
import ./rules/player { Intent, Player }
import ./rules/shore
import ./rules/vector { Vector, xy }

pub type Pointer { pub readonly id: Int, pub readonly is_finger: Bool, pixel: Vector }

pub fn Pointer.new(id: Int, is_finger: Bool, pixel: Vector) -> Pointer {
  Pointer { id, is_finger, pixel }
}

pub fn Pointer.move_to(edit self, pixel: Vector) { @pixel = pixel }

// Gives `intent` its direction for the next moment.
pub fn Pointer.steer(self, intent: Intent, view: Camera, player: Player) -> Intent {
  way = shore.on_beach(view.place_at(@pixel)) - player.position

  // People point at bodies rather than at feet, so going along the beach is favored over crossing
  // it.
  Intent {
    ..intent,
    direction: if way.length() < 0.3 { Vector {} } else { xy(way.x, way.y * 0.4) },
  }
}
