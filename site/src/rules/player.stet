// The person on the beach.
import ./pressure { Heading, Pace }
import ./shore
import ./vector { Vector, xy }

// A slow frame is played as several moments, none longer than this.
pub const longest_moment_ms = 50

// A step that goes round the kelpie can seem this many meters farther from it, by a rounding error.
const rounding_error = 1e-12

// What the controls ask for. Only the direction of `direction` matters, and zero is standing still.
pub data Intent {
  direction: Vector = Vector {},
  pace: Pace = :walk,
  is_looking: Bool = false,
  holds_brush: Bool = false,
  // This is false if the direction comes from a pointer that hasn't moved since the player stopped.
  is_own_step: Bool = true,
}

pub data Player {
  position: Vector = xy(-3.5, 2.0),
  velocity: Vector = Vector {},
  intent: Intent = Intent {},
  // This is true from a lesson on, for as long as each step takes them farther from the kelpie.
  is_retreating: Bool = false,
}

pub fn Player.walk(edit self, intent: Intent, kelpie_at: Vector, seconds: F64) {
  step = intent.direction.resized(intent.pace.meters_a_second * seconds)
  next = shore.around(kelpie_at, @position, @position + step, shore.on_beach)
  is_farther = (next - kelpie_at).length() > (@position - kelpie_at).length() + rounding_error
  @is_retreating = @is_retreating and is_farther
  @velocity = (next - @position) / seconds
  @position = next
  @intent = intent
}

// Pushing toward it counts even when something's in the way, or bumping into it would be a release.
// Backing away only counts if the player really gives ground.
pub fn Player.heading(self, kelpie_at: Vector) -> Heading {
  way = (kelpie_at - @position).resized(1.0)
  if @intent.direction.resized(1.0).dot(way) > 0.4 {
    :toward
  } else if @velocity.dot(way) < -0.4 * @intent.pace.meters_a_second {
    :away
  } else {
    :neither
  }
}

// No hold builds meanwhile. A retreat counts even where it's too slow or slanting to be a release.
pub fn Player.is_giving_ground(self, kelpie_at: Vector) -> Bool {
  @is_retreating or @heading(kelpie_at) == :away
}

// Whether a step straight away from the kelpie would count as backing away. Near an edge that
// depends on how long the next moment is, so it has to count in any.
pub fn Player.can_back_away(self, kelpie_at: Vector) -> Bool {
  retreat = Intent { ..@intent, direction: @position - kelpie_at }
  for ms in 1..=longest_moment_ms {
    var stepped = self
    stepped.walk(retreat, kelpie_at, F64(ms) / 1000.0)
    if stepped.heading(kelpie_at) != :away { return false }
  }

  true
}

pub fn Player.stop(edit self) {
  @velocity = Vector {}
  @intent.direction = Vector {}
  @is_retreating = false
}

// Stops, puts the brush away and looks up.
pub fn Player.halt(edit self) {
  @stop()
  @intent = Intent { is_looking: true }
}
