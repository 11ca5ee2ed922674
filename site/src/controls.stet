// The keys, the pointer and the buttons, which together make the player's intent.
import icons { Icon }
import widgets/shortcuts { Command }
import ./art/camera { Camera }
import ./game
import ./rules/play
import ./rules/player { Intent }
import ./rules/pressure { Pace }
import ./rules/vector { Vector, xy }
import ./steering { Pointer }

type Order = switch_gaze | switch_brush | set_pace(Pace)

var pace = Pace.walk
var is_looking = false
var holds_brush = false
var held_keys = Set<Text>()

// A pause let go of these. If one is still down, its repeats mustn't set the player walking again.
var dropped_keys = Set<Text>()

// These are held down on the canvas, and the latest one steers.
var pointers = List<Pointer>()
var listener = shortcuts.Listener()

pub const beach_commands: List<Command<Order>> = [
  Command { id: :switch_gaze, label: "Look at it, or look away", keys: "space" },
  Command { id: :set_pace(:creep), label: "Creep", keys: "1" },
  Command { id: :set_pace(:walk), label: "Walk", keys: "2" },
  Command { id: :set_pace(:stride), label: "Stride", keys: "3" },
  Command { id: :switch_brush, label: "Hold out the brush, or put it away", keys: "b" },
]

// These go by the key's place, so they work on any layout.
table direction_of(code: Str) -> Vector? {
  "ArrowLeft" or "KeyA"  => xy(-1.0, 0.0)
  "ArrowRight" or "KeyD" => xy(1.0, 0.0)
  "ArrowUp" or "KeyW"    => xy(0.0, -1.0)
  "ArrowDown" or "KeyS"  => xy(0.0, 1.0)
  else                   => none
}

// What they ask for in the next moment.
pub fn next_intent(view: Camera) -> Intent {
  var direction = Vector {}
  for code in @held_keys { direction += direction_of(code) else continue }
  keyed = Intent { direction, pace: @pace, is_looking: @is_looking, holds_brush: @holds_brush }
  if @pointers.is_empty() { return keyed }
  @pointers[@pointers.size - 1].steer(keyed, view, game.tonight.player)
}

pub fn press_key(event: KeyEvent) {
  if direction_of(event.code) is not none and not (event.ctrl or event.meta or event.alt) {
    event.prevent_default()
    if not event.repeat { @dropped_keys.swap_remove(event.code) }
    if not @dropped_keys.has(event.code) { @held_keys.add(event.code) }
  } else if @listener.press(event, beach_commands) is some(order) and not event.repeat {
    obey(order)
  }
}

pub fn release_key(event: KeyEvent) {
  @held_keys.swap_remove(event.code)
  @dropped_keys.swap_remove(event.code)
}

pub fn press_pointer(event: PointerEvent) {
  if event.button != 0 { return }

  // If the mouse was let go over a menu, that was never reported.
  release_pointer(event)
  @pointers.push(Pointer(event.id, event.touch, xy(event.x, event.y)))
}

pub fn move_pointer(event: PointerEvent) {
  for edit pointer in @pointers {
    if pointer.id == event.id { pointer.move_to(xy(event.x, event.y)) }
  }
}

pub fn release_pointer(event: PointerEvent) { @pointers.retain(pointer => pointer.id != event.id) }

// The browser has taken the touch away, so the player didn't choose to stop.
pub fn cancel_pointer(event: PointerEvent) {
  if @pointers.last()?.id == event.id { play.interrupt() }
  release_pointer(event)
}

// Forgets every key and pointer that's held.
pub fn let_go() {
  for code in @held_keys { @dropped_keys.add(code) }
  @held_keys = Set<Text>()
  @pointers.clear()
}

// Each evening starts with the player's eyes down and the brush away.
pub fn relax() {
  @is_looking = false
  @holds_brush = false
}

fn obey(order: Order) {
  match order {
    :switch_gaze => @is_looking = not @is_looking
    :switch_brush => @holds_brush = not @holds_brush and game.tonight.bond.allows_brush()
    :set_pace(chosen) => @pace = chosen
  }
}

// A button that one thumb can tap while the other is walking. A browser makes no click of a tap
// while another finger is down, so then the touch itself counts.
pub view ThumbButton(on.press, children: view(), ...button) {
  <button
    on.click={on.press()}
    on.pointerdown={if event.touch and @pointers.any(pointer => pointer.is_finger) { on.press() }}
    ...
  >
    children()
  </button>
}

view OrderButton(order: Order, label: Str, is_on: Bool, children: view()) {
  <ThumbButton aria-label={label} aria-pressed={is_on} on.press={obey(order)}>
    children()
  </ThumbButton>
}

pub view Buttons() {
  <div class="buttons">
    <OrderButton order={:switch_gaze} label="Look at it" is_on={@is_looking}>
      <Icon name={if @is_looking { icons.eye } else { icons.eye_closed }}/>
      "Look" <kbd>"Space"</kbd>
    </OrderButton>
    <div class="paces" role="group" aria-label="Pace">
      for choice in Pace.all {
        <OrderButton order={:set_pace(choice)} label={choice.title} is_on={@pace == choice}>
          {choice.title} <kbd>"{Int(choice) + 1}"</kbd>
        </OrderButton>
      }
    </div>
    if game.tonight.bond.allows_brush() {
      <OrderButton order={:switch_brush} label="Brush" is_on={@holds_brush}>
        <Icon name={icons.paintbrush}/>
        <span class="wide-only">"Brush"</span> <kbd>"B"</kbd>
      </OrderButton>
    }
  </div>
}
