// The picture is a flat stage, measured in centimeters, with y running down from the water's edge.
// The camera pans and zooms over it.
import browser
import ../rules/evening { Evening }
import ../rules/vector { Vector, xy }
import ./paint { Pen }
import ./panels { Panels }

pub const horizon = -170.0

// A meter inland is this far down the stage.
const foreshortening = 45.0

// Where a place on the beach or the loch is drawn.
pub fn on_stage(place: Vector) -> Vector {
  down = place.y * foreshortening
  xy(place.x * 100.0, if down >= 0.0 { down } else { down / (1.0 + down / horizon) })
}

// How large something at that place is drawn.
pub fn size_at(place: Vector) -> F64 {
  if place.y >= 0.0 { 1.0 + 0.03 * place.y } else { 1.0 / (1.0 - place.y / 12.0) }
}

// `focus` is the point of the stage in the middle of the window, and `zoom` is in pixels a
// centimeter.
pub data Camera { focus: Vector, zoom: F64, window: Vector }

pub fn Camera.framing(evening: Evening, window: Vector, panels: Panels? = none) -> Camera {
  match evening.phase {
    :waiting => title_shot(on_stage(evening.kelpie.position), window)
    :offering(_) if panels is some(covers) and covers.dock == :question =>
      offer_shot(evening, window, covers)
    :judged(_) | :over(_) =>
      two_shot(evening, window, 520.0, if window.x < 640.0 { 0.45 } else { 0.52 })
    else => two_shot(evening, window, 560.0, footing(window, evening))
  }
}

// How far down the window their feet are during training, as a share of its height, if the controls
// allow. A trial leaves more beach below them, since a finger has to press there to go round.
fn footing(window: Vector, evening: Evening) -> F64 {
  pixels_below = if evening.phase is :on_trial(_, _) { 205.0 } else { 160.0 }
  (1.0 - pixels_below / window.y).clamp(0.5, 0.66)
}

// The title goes to the left of the kelpie, or under it in an upright window.
fn title_shot(kelpie: Vector, window: Vector) -> Camera {
  is_upright = window.x <= window.y
  zoom = min(window.y / 520.0, window.x / (if is_upright { 400.0 } else { 760.0 }))
  offset = if is_upright { xy(-15.0, -20.0) } else { xy(-0.22 * window.x / zoom, -110.0) }
  Camera { focus: kelpie + offset, zoom, window }
}

// Every sign stays within this far of the kelpie's middle, and this far above the ground.
const offer_reach = 240.0
const offer_height = 250.0

// A warning only counts if it can be seen, so this keeps the whole kelpie clear of the panels.
fn offer_shot(evening: Evening, window: Vector, panels: Panels) -> Camera {
  kelpie = on_stage(evening.kelpie.position)
  player = on_stage(evening.player.position)
  left = min(kelpie.x - offer_reach, player.x - 100.0)
  right = max(kelpie.x + offer_reach, player.x + 100.0)
  ground = min(0.7 * window.y, panels.dock_top - 12.0)

  // The pair can fit either under the buttons or beside them.
  corner = panels.tools_corner
  under = (ground - corner.y) / offer_height
  beside = min(ground / offer_height, (2.0 * corner.x - window.x) / (right - left))
  closest = min(window.x / (right - left), window.y / 512.0)

  // A window may be too small to leave any room at all.
  zoom = max(0.1, min(closest, max(under, beside)))
  focus = xy((left + right) / 2.0, kelpie.y - (ground - window.y / 2.0) / zoom)
  Camera { focus, zoom, window }
}

const mark_room = 420.0

// This much beach shows on each side of the player, for a pointer to lead them on by.
const player_room = 90.0

// Frames the player and the kelpie, showing at least `height` centimeters. Their feet are at
// `ground`, as a share of the way down the window, which leaves room for the panel below them.
fn two_shot(evening: Evening, window: Vector, height: F64, ground: F64) -> Camera {
  kelpie = on_stage(evening.kelpie.position)
  player = on_stage(evening.player.position)
  var left = min(kelpie.x - 230.0, player.x - player_room)
  var right = max(kelpie.x + 230.0, player.x + player_room)

  // A trial needs room on the side of its next mark, for the mark and for a finger to walk toward.
  if evening.phase is :on_trial(step, _) {
    if step.mark(evening.kelpie, evening.player).x < evening.kelpie.position.x {
      left = min(left, kelpie.x - mark_room)
    } else {
      right = max(right, kelpie.x + mark_room)
    }
  }

  zoom = min(window.x / (right - left), window.y / (height + 0.4 * (kelpie - player).length()))

  // The camera lags, so it aims ahead of a gallop.
  lead = if evening.phase is :riding(_, _) { 40.0 * evening.kelpie.velocity.x } else { 0.0 }
  feet = xy((left + right) / 2.0 + lead, max(player.y, kelpie.y))
  Camera { focus: feet - xy(0.0, (ground - 0.5) * window.y / zoom), zoom, window }
}

// Moves and draws back just far enough to keep the two of them in the window and clear of the
// panels.
pub fn Camera.clear_of(self, panels: Panels?, evening: Evening) -> Camera {
  covers = panels else return self
  if covers.dock != :controls { return self }
  pivot = xy(@window.x / 2.0, @ground(covers, evening))
  view = @raised_to(pivot.y, evening).abreast_of(evening.player.position)
  var share = 1.0
  for (place, head, reach) in [
    (evening.player.position, players_head, players_reach),
    (evening.kelpie.position, kelpies_head, kelpies_reach),
  ] {
    share = min(share, clearing_progress(view.pixel_by(place, head), pivot, covers.progress_corner))
    share = min(share, clearing_tools(view.pixel_by(place, reach), pivot, covers.tools_corner))
  }

  if evening.phase is :on_trial(step, _) {
    mark = view.pixel_by(step.mark(evening.kelpie, evening.player), marks_reach)
    share = min(share, clearing_tools(mark, pivot, covers.tools_corner))
  }

  view.drawn_back(view.zoom * share, pivot)
}

// No part of a head is further left or higher than this from the ground under its owner, unless the
// kelpie rears.
const players_head = xy(-30.0, -190.0)
const kelpies_head = xy(-200.0, -260.0)

// No part of either, or of a trial's mark, is ever further right or higher than this.
const players_reach = xy(65.0, -190.0)
const kelpies_reach = xy(215.0, -320.0)
const marks_reach = xy(55.0, -25.0)

// Between their feet and the controls go this many centimeters of the stage, in which a press is on
// the feet themselves, and then this many pixels, for the tag and for a press that walks inland.
const underfoot = 14.0
const landward_room = 36.0

// In a window that's too small to leave any room, they still get this many pixels.
const least_headroom = 5.0

// The lowest row of pixels that either may stand on.
fn Camera.ground(self, panels: Panels, evening: Evening) -> F64 {
  floor = panels.dock_top - landward_room - underfoot * @zoom
  max(min(footing(@window, evening) * @window.y, floor), panels.progress_corner.y + least_headroom)
}

// It never lags behind a walk inland, or the player would catch up with a pointer just below them.
fn Camera.raised_to(self, ground: F64, evening: Evening) -> Camera {
  feet = max(on_stage(evening.player.position).y, on_stage(evening.kelpie.position).y)
  Camera { ..self, focus: xy(@focus.x, max(@focus.y, feet - (ground - @window.y / 2.0) / @zoom)) }
}

// The pixel that shows a point of something that stands at `place`.
pub fn Camera.pixel_by(self, place: Vector, point: Vector) -> Vector {
  @pixel_of(on_stage(place) + point * size_at(place))
}

// The share of its size that the picture can keep, as it shrinks toward `pivot`, for `head` to
// clear the progress panel.
fn clearing_progress(head: Vector, pivot: Vector, corner: Vector) -> F64 {
  // Beside the panel the ceiling slopes up, or the picture would jump as a head came under it.
  // Drawing back moves a head toward the pivot, which may be to its left.
  ceiling = corner.y - (min(head.x, pivot.x) - corner.x).clamp(0.0, corner.y)
  if head.y < ceiling { (pivot.y - ceiling) / (pivot.y - head.y) } else { 1.0 }
}

// The same for the buttons, which `point` can go either under or beside. In a window that's too
// small for that, they stay in the way.
fn clearing_tools(point: Vector, pivot: Vector, corner: Vector) -> F64 {
  if point.x <= corner.x or point.y >= corner.y or corner.x <= pivot.x { return 1.0 }
  beside = (corner.x - pivot.x) / (point.x - pivot.x)
  if corner.y < pivot.y { max(beside, (pivot.y - corner.y) / (pivot.y - point.y)) } else { beside }
}

// Widens the picture on the player's side if they're outrunning it. Otherwise they'd catch up with
// a pointer that's held at the window's edge, and stop there.
fn Camera.abreast_of(self, player: Vector) -> Camera {
  feet = on_stage(player)
  (shown, needed) = (@window.x / 2.0 / @zoom, (feet.x - @focus.x).abs() + player_room)
  if needed <= shown { return self }
  far_edge = xy(if feet.x < @focus.x { @window.x } else { 0.0 }, @pixel_of(feet).y)
  @drawn_back(@window.x / (shown + needed), far_edge)
}

// The pixel `pivot` goes on showing the same point.
fn Camera.drawn_back(self, zoom: F64, pivot: Vector) -> Camera {
  Camera { ..self, zoom, focus: @point_at(pivot) - (pivot - @window / 2.0) / zoom }
}

pub fn Camera.drift_toward(edit self, goal: Camera, seconds: F64) {
  share = if @window == goal.window { paint.easing(2.5, seconds) } else { 1.0 }
  @focus += (goal.focus - @focus) * share

  // Easing the width that's shown, and not the zoom, keeps their feet on one row meanwhile.
  @zoom = 1.0 / (1.0 / @zoom + (1.0 / goal.zoom - 1.0 / @zoom) * share)
  @window = goal.window
}

pub fn Camera.pixel_of(self, point: Vector) -> Vector { (point - @focus) * @zoom + @window / 2.0 }

pub fn Camera.point_at(self, pixel: Vector) -> Vector { (pixel - @window / 2.0) / @zoom + @focus }

// The place on the beach that a pixel shows.
pub fn Camera.place_at(self, pixel: Vector) -> Vector {
  point = @point_at(pixel)
  xy(point.x / 100.0, point.y / foreshortening)
}

pub fn Camera.shows(self, x: F64, margin: F64) -> Bool {
  (x - @focus.x).abs() < @window.x / 2.0 / @zoom + margin
}

// Makes the pen draw in the stage's units.
pub fn Camera.aim(self, pen: Pen) {
  origin = @pixel_of(Vector {})
  pen.translate(origin.x, origin.y)
  pen.scale(@zoom, @zoom)
}

// Makes the pen draw something that stands at `place`. `facing` is 1 for the right, and -1 for the
// left.
pub fn stand_at(pen: Pen, place: Vector, facing: F64) {
  pen.translate(on_stage(place).x, on_stage(place).y)
  pen.scale(size_at(place) * facing, size_at(place))
}
