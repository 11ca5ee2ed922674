// The person on the beach.
import ./pressure { Heading, Pace }
import ./shore
import ./vector { Vector, xy }

// What the controls ask for. Only the direction of `direction` matters, and zero is standing still.
pub data Intent {
  direction: Vector = Vector {},
  pace: Pace = :walk,
  is_looking: Bool = false,
  holds_brush: Bool = false,
}

pub data Player {
  position: Vector = xy(-3.5, 2.0),
  velocity: Vector = Vector {},
  intent: Intent = Intent {},
}

pub fn Player.walk(edit self, intent: Intent, kelpie_at: Vector, seconds: F64) {
  step = intent.direction.resized(intent.pace.meters_a_second * seconds)
  next = shore.around(kelpie_at, @position, @position + step, shore.on_beach)
  @velocity = (next - @position) / seconds
  @position = next
  @intent = intent
}

// Pushing toward it counts even when something's in the way, or bumping into it would be a release.
// Backing away only counts if the player really gives ground.
pub fn Player.heading(self, kelpie_at: Vector) -> Heading {
  way = (kelpie_at - @position).resized(1.0)
  if @intent.direction.resized(1.0).dot(way) > 0.4 {
    :toward
  } else if @velocity.dot(way) < -0.4 * @intent.pace.meters_a_second {
    :away
  } else {
    :neither
  }
}

// Stops, puts the brush away and looks up.
pub fn Player.halt(edit self) {
  @velocity = Vector {}
  @intent = Intent { is_looking: true }
}
