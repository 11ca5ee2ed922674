// Where the camera would look, at each stage of an evening. A `ground` is the row of pixels that
// the nearer of the two stands on.
import ../rules/evening { Evening }
import ../rules/vector { Vector, xy }
import ./camera { Camera, on_stage }
import ./panels { Panels }

pub fn choose(evening: Evening, window: Vector, panels: Panels? = none) -> Camera {
  match evening.phase {
    :waiting => title_shot(on_stage(evening.kelpie.position), window)
    :offering(_) if panels is some(covers) and covers.dock == :question =>
      offer_shot(evening, window, covers)
    :judged(_) | :over(_) => two_shot(evening, window, 520.0, ground_over_card(window))
    else => two_shot(evening, window, 560.0, usual_ground(window, evening))
  }
}

// The picture is composed with this many pixels in front of their feet, and more in a trial, where
// a finger has to press there to go round. That stays the same as the controls come, grow and go,
// so the picture is steady. Keeping clear of them is tracking.stet's job, which goes by their real
// size.
const foreground = 160.0
const trial_foreground = 205.0

// Their feet are between half and two thirds of the way down, whatever foreground that leaves.
pub fn usual_ground(window: Vector, evening: Evening) -> F64 {
  wanted = if evening.phase is :on_trial(_, _) { trial_foreground } else { foreground }
  (window.y - wanted).clamp(0.5 * window.y, 0.66 * window.y)
}

// A card is taller in a narrow window.
fn ground_over_card(window: Vector) -> F64 {
  window.y * (if window.x < 640.0 { 0.45 } else { 0.52 })
}

// The title goes to the left of the kelpie, or under it in an upright window.
fn title_shot(kelpie: Vector, window: Vector) -> Camera {
  is_upright = window.x <= window.y
  zoom = min(window.y / 520.0, window.x / (if is_upright { 400.0 } else { 760.0 }))
  offset = if is_upright { xy(-15.0, -20.0) } else { xy(-0.22 * window.x / zoom, -110.0) }
  Camera { focus: kelpie + offset, zoom, window }
}

// Every sign stays within this far of the kelpie's middle, and this far above the ground.
const offer_reach = 240.0
const offer_height = 250.0

// A warning only counts if it can be seen, so this keeps the whole kelpie clear of the panels.
fn offer_shot(evening: Evening, window: Vector, panels: Panels) -> Camera {
  kelpie = on_stage(evening.kelpie.position)
  player = on_stage(evening.player.position)
  left = min(kelpie.x - offer_reach, player.x - 100.0)
  right = max(kelpie.x + offer_reach, player.x + 100.0)
  ground = min(0.7 * window.y, panels.dock_top - 12.0)

  // The pair can fit either under the buttons or beside them.
  corner = panels.tools_corner
  under = (ground - corner.y) / offer_height
  beside = min(ground / offer_height, (2.0 * corner.x - window.x) / (right - left))
  closest = min(window.x / (right - left), window.y / 512.0)

  // A window may be too small to leave any room at all.
  zoom = max(0.1, min(closest, max(under, beside)))
  Camera.showing(xy((left + right) / 2.0, kelpie.y), xy(window.x / 2.0, ground), zoom, window)
}

// In a trial, this many centimeters show on the side of the kelpie where the next mark is.
const mark_room = 420.0

// This much beach shows on each side of the player, for a pointer to lead them on by.
pub const player_room = 90.0

// Frames the player and the kelpie, showing at least `height` centimeters.
fn two_shot(evening: Evening, window: Vector, height: F64, ground: F64) -> Camera {
  kelpie = on_stage(evening.kelpie.position)
  player = on_stage(evening.player.position)
  var left = min(kelpie.x - 230.0, player.x - player_room)
  var right = max(kelpie.x + 230.0, player.x + player_room)

  // A trial needs room on the side of its next mark, for the mark and for a finger to walk toward.
  if evening.phase is :on_trial(step, _) {
    if step.mark(evening.kelpie, evening.player).x < evening.kelpie.position.x {
      left = min(left, kelpie.x - mark_room)
    } else {
      right = max(right, kelpie.x + mark_room)
    }
  }

  zoom = min(window.x / (right - left), window.y / (height + 0.4 * (kelpie - player).length()))

  // The camera lags, so it aims ahead of a gallop.
  lead = if evening.phase is :riding(_, _) { 40.0 * evening.kelpie.velocity.x } else { 0.0 }
  feet = xy((left + right) / 2.0 + lead, max(player.y, kelpie.y))
  Camera.showing(feet, xy(window.x / 2.0, ground), zoom, window)
}
