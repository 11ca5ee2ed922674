// The picture is a flat stage, measured in centimeters, with y running down from the water's edge.
// The camera pans and zooms over it.
import browser
import ../rules/evening { Evening }
import ../rules/vector { Vector, xy }
import ./paint { Pen }

pub const horizon = -170.0

// A meter inland is this far down the stage.
const foreshortening = 45.0

// Where a place on the beach or the loch is drawn.
pub fn on_stage(place: Vector) -> Vector {
  down = place.y * foreshortening
  xy(place.x * 100.0, if down >= 0.0 { down } else { down / (1.0 + down / horizon) })
}

// How large something at that place is drawn.
pub fn size_at(place: Vector) -> F64 {
  if place.y >= 0.0 { 1.0 + 0.03 * place.y } else { 1.0 / (1.0 - place.y / 12.0) }
}

// `focus` is the point of the stage in the middle of the window, and `zoom` is in pixels a
// centimeter.
pub data Camera { focus: Vector, zoom: F64, window: Vector }

// What lies over the canvas during an offer, in pixels: the top of the panel that asks the
// question, and the bottom left corner of the buttons at the top right.
pub data Overlay { panel_top: F64, tools_corner: Vector }

pub fn Camera.framing(evening: Evening, window: Vector, overlay: Overlay? = none) -> Camera {
  match evening.phase {
    :waiting => title_shot(on_stage(evening.kelpie.position), window)
    :offering(_) if overlay is some(cover) => offer_shot(evening, window, cover)
    :judged(_) | :over(_) =>
      two_shot(evening, window, 520.0, if window.x < 640.0 { 0.45 } else { 0.52 })
    else => two_shot(evening, window, 560.0, footing(window, evening))
  }
}

// How far down the window their feet are during training, as a share of its height. A trial leaves
// more beach below them, since a finger has to press there to go round the kelpie.
fn footing(window: Vector, evening: Evening) -> F64 {
  pixels_below = if evening.phase is :on_trial(_, _) { 205.0 } else { 160.0 }
  (1.0 - pixels_below / window.y).clamp(0.5, 0.66)
}

// The title goes to the left of the kelpie, or under it in an upright window.
fn title_shot(kelpie: Vector, window: Vector) -> Camera {
  is_upright = window.x <= window.y
  zoom = min(window.y / 520.0, window.x / (if is_upright { 400.0 } else { 760.0 }))
  offset = if is_upright { xy(-15.0, -20.0) } else { xy(-0.22 * window.x / zoom, -110.0) }
  Camera { focus: kelpie + offset, zoom, window }
}

// Every sign stays within this far of the kelpie's middle, and this far above the ground.
const offer_reach = 240.0
const offer_height = 250.0

// A warning only counts if it can be seen, so this keeps the whole kelpie clear of the overlay.
fn offer_shot(evening: Evening, window: Vector, overlay: Overlay) -> Camera {
  kelpie = on_stage(evening.kelpie.position)
  player = on_stage(evening.player.position)
  left = min(kelpie.x - offer_reach, player.x - 100.0)
  right = max(kelpie.x + offer_reach, player.x + 100.0)
  ground = min(0.7 * window.y, overlay.panel_top - 12.0)

  // The pair can fit either under the buttons or beside them.
  corner = overlay.tools_corner
  under = (ground - corner.y) / offer_height
  beside = min(ground / offer_height, (2.0 * corner.x - window.x) / (right - left))
  closest = min(window.x / (right - left), window.y / 512.0)

  // A window may be too small to leave any room at all.
  zoom = max(0.1, min(closest, max(under, beside)))
  focus = xy((left + right) / 2.0, kelpie.y - (ground - window.y / 2.0) / zoom)
  Camera { focus, zoom, window }
}

const mark_room = 420.0

// This much beach shows on each side of the player, for a pointer to lead them on by.
const player_room = 90.0

// Frames the player and the kelpie, showing at least `height` centimeters. Their feet are at
// `ground`, as a share of the way down the window, which leaves room for the panel below them.
fn two_shot(evening: Evening, window: Vector, height: F64, ground: F64) -> Camera {
  kelpie = on_stage(evening.kelpie.position)
  player = on_stage(evening.player.position)
  var left = min(kelpie.x - 230.0, player.x - player_room)
  var right = max(kelpie.x + 230.0, player.x + player_room)

  // A trial needs room on the side of its next mark, for the mark and for a finger to walk toward.
  if evening.phase is :on_trial(step, _) {
    if step.mark(evening.kelpie, evening.player).x < evening.kelpie.position.x {
      left = min(left, kelpie.x - mark_room)
    } else {
      right = max(right, kelpie.x + mark_room)
    }
  }

  zoom = min(window.x / (right - left), window.y / (height + 0.4 * (kelpie - player).length()))

  // The camera lags, so it aims ahead of a gallop.
  lead = if evening.phase is :riding(_, _) { 40.0 * evening.kelpie.velocity.x } else { 0.0 }
  feet = xy((left + right) / 2.0 + lead, max(player.y, kelpie.y))
  Camera { focus: feet - xy(0.0, (ground - 0.5) * window.y / zoom), zoom, window }
}

// No part of a head is further left or higher than this from the ground under its owner, unless the
// kelpie rears.
const players_head = xy(-30.0, -190.0)
const kelpies_head = xy(-200.0, -260.0)

// However tall the progress panel is, the picture shrinks toward a row at least this far below it.
const least_headroom = 70.0

// Draws back just far enough to keep both heads clear of the progress panel, which reaches from the
// window's top left to `corner`.
pub fn Camera.clear_of(self, corner: Vector?, evening: Evening) -> Camera {
  panel = corner else return self
  pivot = xy(@window.x / 2.0, max(footing(@window, evening) * @window.y, panel.y + least_headroom))
  var zoom = @zoom
  for (place, reach) in [
    (evening.player.position, players_head),
    (evening.kelpie.position, kelpies_head),
  ] {
    head = @pixel_of(on_stage(place) + reach * size_at(place))

    // Beside the panel the ceiling slopes up, or the picture would jump as a head came under it.
    // Drawing back moves a head toward the pivot, which may be to its left.
    ceiling = panel.y - (min(head.x, pivot.x) - panel.x).clamp(0.0, panel.y)
    if head.y < ceiling {
      zoom = min(zoom, @zoom * (pivot.y - ceiling) / (pivot.y - head.y))
    }
  }

  @drawn_back(zoom, pivot)
}

// Widens the picture on the player's side if they're outrunning it. Otherwise they'd catch up with a
// pointer that's held at the window's edge, and stop there.
pub fn Camera.abreast_of(self, player: Vector) -> Camera {
  feet = on_stage(player)
  (shown, needed) = (@window.x / 2.0 / @zoom, (feet.x - @focus.x).abs() + player_room)
  if needed <= shown { return self }
  far_edge = xy(if feet.x < @focus.x { @window.x } else { 0.0 }, @pixel_of(feet).y)
  @drawn_back(@window.x / (shown + needed), far_edge)
}

// The pixel `pivot` goes on showing the same point.
fn Camera.drawn_back(self, zoom: F64, pivot: Vector) -> Camera {
  Camera { ..self, zoom, focus: @point_at(pivot) - (pivot - @window / 2.0) / zoom }
}

pub fn Camera.drift_toward(edit self, goal: Camera, seconds: F64) {
  share = if @window == goal.window { paint.easing(2.5, seconds) } else { 1.0 }
  @focus += (goal.focus - @focus) * share
  @zoom += (goal.zoom - @zoom) * share
  @window = goal.window
}

pub fn Camera.pixel_of(self, point: Vector) -> Vector { (point - @focus) * @zoom + @window / 2.0 }

pub fn Camera.point_at(self, pixel: Vector) -> Vector { (pixel - @window / 2.0) / @zoom + @focus }

// The place on the beach that a pixel shows.
pub fn Camera.place_at(self, pixel: Vector) -> Vector {
  point = @point_at(pixel)
  xy(point.x / 100.0, point.y / foreshortening)
}

pub fn Camera.shows(self, x: F64, margin: F64) -> Bool {
  (x - @focus.x).abs() < @window.x / 2.0 / @zoom + margin
}

// Makes the pen draw in the stage's units.
pub fn Camera.aim(self, pen: Pen) {
  origin = @pixel_of(Vector {})
  pen.translate(origin.x, origin.y)
  pen.scale(@zoom, @zoom)
}

// Makes the pen draw something that stands at `place`. `facing` is 1 for the right, and -1 for the
// left.
pub fn stand_at(pen: Pen, place: Vector, facing: F64) {
  pen.translate(on_stage(place).x, on_stage(place).y)
  pen.scale(size_at(place) * facing, size_at(place))
}
