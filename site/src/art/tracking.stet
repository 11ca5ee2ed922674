// Moves the camera from frame to frame, and makes way for the panels while the player has the
// controls.
//
// It makes way three times in a frame, each for its own reason:
// 1. For the shot that it's drifting toward, or the drift would keep pulling it back behind a
//    panel.
// 2. After the drift, which lags. Nobody may slip out of sight meanwhile, and the next moment's
//    steering goes by this camera.
// 3. Just before the frame is drawn, since the advice that the frame brings may make the dock
//    taller.
import ../rules/evening { Evening }
import ../rules/vector { Vector, xy }
import ./camera { Camera, on_stage }
import ./panels { Panels }
import ./shots { player_room }

// This is the first two, for one moment of play.
pub fn follow(edit view: Camera, evening: Evening, window: Vector, panels: Panels?, seconds: F64) {
  var goal = shots.choose(evening, window, panels: panels)
  make_way(edit goal, evening, panels)
  view.drift_toward(goal, seconds)
  make_way(edit view, evening, panels)
}

// Moves and draws back just far enough to keep the two of them in the window and clear of the
// panels.
pub fn make_way(edit view: Camera, evening: Evening, panels: Panels?) {
  covers = panels else return
  if covers.dock != :controls { return }
  pivot = xy(view.window.x / 2.0, lowest_ground(view, evening, covers))
  view = abreast_of(raised_to(view, pivot.y, evening), evening.player.position)
  var share = 1.0
  for (place, head, reach) in [
    (evening.player.position, players_head, players_reach),
    (evening.kelpie.position, kelpies_head, kelpies_reach),
  ] {
    share = min(share, clearing_progress(view.pixel_by(place, head), pivot, covers.progress_corner))
    share = min(share, clearing_tools(view.pixel_by(place, reach), pivot, covers.tools_corner))
  }

  if evening.phase is :on_trial(step, _) {
    mark = view.pixel_by(step.mark(evening.kelpie, evening.player), marks_reach)
    share = min(share, clearing_tools(mark, pivot, covers.tools_corner))
  }

  view = view.drawn_back(view.zoom * share, pivot)
}

// No part of a head is further left or higher than this from the ground under its owner, unless the
// kelpie rears.
const players_head = xy(-30.0, -190.0)
const kelpies_head = xy(-200.0, -260.0)

// No part of either, or of a trial's mark, is ever further right or higher than this.
const players_reach = xy(65.0, -190.0)
const kelpies_reach = xy(215.0, -320.0)
const marks_reach = xy(55.0, -25.0)

// Between their feet and the controls go this many centimeters of the stage, in which a press is on
// the feet themselves, and then this many pixels, for the tag and for a press that walks inland.
const underfoot = 14.0
const landward_room = 36.0

// In a window that's too small to leave any room, they still get this many pixels.
const least_headroom = 5.0

// The lowest row of pixels that either may stand on. It's the shot's own, unless a panel is too
// near.
fn lowest_ground(view: Camera, evening: Evening, panels: Panels) -> F64 {
  above_dock = panels.dock_top - landward_room - underfoot * view.zoom
  below_progress = panels.progress_corner.y + least_headroom
  max(min(shots.usual_ground(view.window, evening), above_dock), below_progress)
}

// It never lags behind a walk inland, or the player would catch up with a pointer just below them.
fn raised_to(view: Camera, ground: F64, evening: Evening) -> Camera {
  feet = max(on_stage(evening.player.position).y, on_stage(evening.kelpie.position).y)
  raised =
    Camera.showing(xy(view.focus.x, feet), xy(view.window.x / 2.0, ground), view.zoom, view.window)
  if raised.focus.y > view.focus.y { raised } else { view }
}

// The share of its size that the picture can keep, as it shrinks toward `pivot`, for `head` to
// clear the progress panel.
fn clearing_progress(head: Vector, pivot: Vector, corner: Vector) -> F64 {
  // Beside the panel the ceiling slopes up, or the picture would jump as a head came under it.
  // Drawing back moves a head toward the pivot, which may be to its left.
  ceiling = corner.y - (min(head.x, pivot.x) - corner.x).clamp(0.0, corner.y)
  if head.y < ceiling { (pivot.y - ceiling) / (pivot.y - head.y) } else { 1.0 }
}

// The same for the buttons, which `point` can go either under or beside. In a window that's too
// small for that, they stay in the way.
fn clearing_tools(point: Vector, pivot: Vector, corner: Vector) -> F64 {
  if point.x <= corner.x or point.y >= corner.y or corner.x <= pivot.x { return 1.0 }
  beside = (corner.x - pivot.x) / (point.x - pivot.x)
  if corner.y < pivot.y { max(beside, (pivot.y - corner.y) / (pivot.y - point.y)) } else { beside }
}

// Widens the picture on the player's side if they're outrunning it. Otherwise they'd catch up with
// a pointer that's held at the window's edge, and stop there.
fn abreast_of(view: Camera, player: Vector) -> Camera {
  feet = on_stage(player)
  (shown, needed) = (view.window.x / 2.0 / view.zoom, (feet.x - view.focus.x).abs() + player_room)
  if needed <= shown { return view }
  far_edge = xy(if feet.x < view.focus.x { view.window.x } else { 0.0 }, view.pixel_of(feet).y)
  view.drawn_back(view.window.x / (shown + needed), far_edge)
}
