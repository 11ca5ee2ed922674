// The keys, the pointer and the buttons, which together make the player's intent.
import icons { Icon }
import widgets/shortcuts { Command }
import ./art/camera { Camera }
import ./game
import ./rules/player { Intent }
import ./rules/pressure { Pace }
import ./rules/shore
import ./rules/vector { Vector, xy }

type Order = switch_gaze | switch_brush | set_pace(Pace)

var pace = Pace.walk
var is_looking = false
var holds_brush = false
var held_keys = Set<Text>()

// The pointer that's held down on the canvas, and the pixel that it's over.
var pointer: (Int, Vector)? = none
var listener = shortcuts.Listener()

pub const beach_commands: List<Command<Order>> = [
  Command { id: :switch_gaze, label: "Look at it, or look away", keys: "space" },
  Command { id: :set_pace(:creep), label: "Creep", keys: "1" },
  Command { id: :set_pace(:walk), label: "Walk", keys: "2" },
  Command { id: :set_pace(:stride), label: "Stride", keys: "3" },
  Command { id: :switch_brush, label: "Hold out the brush, or put it away", keys: "b" },
]

// These go by the key's place, so they work on any layout.
table direction_of(code: Str) -> Vector? {
  "ArrowLeft" or "KeyA"  => xy(-1.0, 0.0)
  "ArrowRight" or "KeyD" => xy(1.0, 0.0)
  "ArrowUp" or "KeyW"    => xy(0.0, -1.0)
  "ArrowDown" or "KeyS"  => xy(0.0, 1.0)
  else                   => none
}

pub fn intent(view: Camera) -> Intent {
  var direction = Vector {}
  for code in @held_keys { direction += direction_of(code) else continue }
  if @pointer is some((_, pixel)) { direction = toward(shore.on_beach(view.place_at(pixel))) }
  Intent { direction, pace: @pace, is_looking: @is_looking, holds_brush: @holds_brush }
}

// People point at bodies rather than at feet, so going along the beach is favored over crossing it.
fn toward(place: Vector) -> Vector {
  way = place - game.tonight.player.position
  if way.length() < 0.3 { Vector {} } else { xy(way.x, way.y * 0.4) }
}

pub fn press_key(event: KeyEvent) {
  if direction_of(event.code) is not none and not (event.ctrl or event.meta or event.alt) {
    event.prevent_default()
    @held_keys.add(event.code)
  } else if @listener.press(event, beach_commands) is some(order) and not event.repeat {
    obey(order)
  }
}

pub fn release_key(event: KeyEvent) { @held_keys.swap_remove(event.code) }

pub fn press_pointer(event: PointerEvent) {
  if event.button == 0 { @pointer = (event.id, xy(event.x, event.y)) }
}

pub fn move_pointer(event: PointerEvent) {
  if is_walking_pointer(event) { @pointer = (event.id, xy(event.x, event.y)) }
}

pub fn release_pointer(event: PointerEvent) {
  if is_walking_pointer(event) { @pointer = none }
}

fn is_walking_pointer(event: PointerEvent) -> Bool { @pointer is some((id, _)) and id == event.id }

pub fn let_go() {
  @held_keys = Set<Text>()
  @pointer = none
}

// A key that's let go in another window is never reported.
task let_go_on_leaving {
  loop {
    await Window.wait_for(["blur"])
    let_go()
  }
}

// Each evening starts with the player's eyes down and the brush away.
pub fn relax() {
  @is_looking = false
  @holds_brush = false
}

fn obey(order: Order) {
  match order {
    :switch_gaze => @is_looking = not @is_looking
    :switch_brush => @holds_brush = not @holds_brush and game.tonight.bond.allows_brush()
    :set_pace(chosen) => @pace = chosen
  }
}

pub view Buttons() {
  <div class="buttons">
    <button aria-label="Look at it" aria-pressed={@is_looking} on.click={obey(:switch_gaze)}>
      <Icon name={if @is_looking { icons.eye } else { icons.eye_closed }}/>
      "Look" <kbd>"Space"</kbd>
    </button>
    <div class="paces" role="group" aria-label="Pace">
      for choice in Pace.all {
        <button
          aria-label={choice.title}
          aria-pressed={@pace == choice}
          on.click={obey(:set_pace(choice))}
        >
          {choice.title} <kbd>"{Int(choice) + 1}"</kbd>
        </button>
      }
    </div>
    if game.tonight.bond.allows_brush() {
      <button aria-label="Brush" aria-pressed={@holds_brush} on.click={obey(:switch_brush)}>
        <Icon name={icons.paintbrush}/>
        <span class="wide-only">"Brush"</span> <kbd>"B"</kbd>
      </button>
    }
  </div>
}
