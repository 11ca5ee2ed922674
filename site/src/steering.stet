// Where a mouse or a finger that's held on the beach takes the player. The camera slides the beach
// under a pointer that's held still, and that mustn't pass for a move of the player's own.
import ./art/camera { Camera }
import ./rules/player { Intent, Player }
import ./rules/shore
import ./rules/vector { Vector, xy }

// A pointer that strays up to four pixels hasn't moved. The rest allows for rounding.
const tremble = 4.001

// The player has reached a place once they're within this many meters of it.
const arrival_gap = 0.3

// A player who makes fewer meters a second than this has been stopped.
const least_speed = 0.1

// What has come of the latest press or move.
type Errand =
  | just_given
  | under_way
  // The kelpie or an offer stopped the player short. They go on when they can.
  | held_up
  | done

pub type Pointer {
  pub readonly id: Int,
  pub readonly is_finger: Bool,
  // This follows the pointer until the player stops.
  pixel: Vector,
  last_moved_to: Vector,
  errand: Errand = :just_given,
}

pub fn Pointer.new(id: Int, is_finger: Bool, pixel: Vector) -> Pointer {
  Pointer { id, is_finger, pixel, last_moved_to: pixel }
}

// A drag may end a few pixels past its last move, so after a stop a tremble is measured from both.
pub fn Pointer.move_to(edit self, pixel: Vector) {
  has_stopped = @errand is :held_up | :done
  if has_stopped and (pixel - @pixel).length() <= tremble { return }
  if (pixel - @last_moved_to).length() > tremble {
    self = Pointer(@id, @is_finger, pixel)
  } else if not has_stopped {
    @pixel = pixel
  }
}

// The player stops short of any goal, so for a press beyond the beach's inland edge it's a little
// past that edge, and they go all the way.
fn goal(place: Vector) -> Vector {
  xy(shore.on_beach(place).x, place.y.clamp(shore.waters_edge, shore.depth + 0.9 * arrival_gap))
}

// Gives `intent` its direction for the next moment.
pub fn Pointer.steer(edit self, intent: Intent, view: Camera, player: Player) -> Intent {
  // Once it has brought the player to its place, they stay put, wherever the camera goes.
  claim if old @errand == :done or @errand == :done {
    @errand == :done and result.direction == Vector {}
  }

  // Once anything has stopped them, no step that it takes counts as their own.
  claim if old @errand is :held_up | :done {
    @errand is :held_up | :done and not result.is_own_step
  }

  if @errand == :under_way and player.velocity.length() < least_speed { @errand = :held_up }
  if @errand == :just_given { @errand = :under_way }
  is_own_step = @errand == :under_way
  way = goal(view.place_at(@pixel)) - player.position
  if way.length() < arrival_gap { @errand = :done }

  // People point at bodies rather than at feet, so going along the beach is favored over crossing
  // it.
  direction = if @errand == :done { Vector {} } else { xy(way.x, way.y * 0.4) }
  Intent { ..intent, direction, is_own_step }
}
