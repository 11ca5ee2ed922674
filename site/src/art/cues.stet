// What's drawn over the scene to help the player time a release, or find their way through a trial.
// It's all in the window's pixels.
import browser
import math { tau }
import ../coaching
import ../narration
import ../rules/evening { Evening }
import ../rules/pressure { hold_ms }
import ../rules/steps { Step }
import ../rules/vector { Vector, xy }
import ./camera { Camera }
import ./marks { gold }
import ./paint { Pen, rgb }
import ./panels { Panels }

const good = "#7fe0c0"
const bad = "#ff9582"
const cream = "#f4eddc"
const night = "#0d1428"

// Its tip is at the origin, and it points down.
const arrow = "M0 0L-12-15H-5V-28H5V-15H12Z"

// The tag's middle is this far from whatever it keeps clear of.
const tag_margin = 18.0

pub fn draw(pen: Pen, view: Camera, evening: Evening, panels: Panels) {
  if evening.phase is not (:working | :on_trial(_, _)) { return }
  center = tag_center(view, evening, panels)
  pen.text_align = :center
  pen.text_baseline = :middle
  if evening.player.intent.is_looking { gaze(pen, view, evening) }
  if evening.phase is :on_trial(step, _) {
    trial_tag(pen, center, step, evening)
    signpost(pen, view, center.y, step, evening)
  } else {
    work_tag(pen, center, evening)
    lesson(pen, xy(center.x, pixel_above(view, evening.kelpie.position, 250.0).y), evening)
  }
}

// The tag goes under the kelpie's hooves, where the camera leaves room for it.
pub fn tag_center(view: Camera, evening: Evening, panels: Panels) -> Vector {
  below = pixel_above(view, evening.kelpie.position, -12.0)
  (top, bottom) = (panels.progress_corner.y + tag_margin, panels.dock_top - tag_margin)
  xy(below.x.clamp(115.0, view.window.x - 115.0), (below.y + tag_margin).clamp(top, bottom))
}

fn pixel_above(view: Camera, place: Vector, height: F64) -> Vector {
  view.pixel_by(place, xy(0.0, -height))
}

fn gaze(pen: Pen, view: Camera, evening: Evening) {
  eye = pixel_above(view, evening.player.position, 155.0)
  target = pixel_above(view, evening.kelpie.position, 150.0)
  spread = (target - eye).perpendicular() * 0.13
  beam = pen.create_linear_gradient(eye.x, eye.y, target.x, target.y)
  beam.add_color_stop(0, rgb(0xffe2a8).css(alpha: 0.4))
  beam.add_color_stop(1, rgb(0xffe2a8).css(alpha: 0.0))
  pen.fill_style = beam
  pen.begin_path()
  for corner in [eye, target + spread, target - spread] { pen.line_to(corner.x, corner.y) }
  pen.fill()
}

// Names what the kelpie is doing. Its ring fills as the pressure is held, and then the tag lights
// up in the color of what a release would teach.
fn work_tag(pen: Pen, center: Vector, evening: Evening) {
  behavior = evening.kelpie.behavior
  tone = if behavior.is_lesson { good } else { bad }
  held = F64(evening.tension.held_ms) / F64(hold_ms)
  tag(pen, center, behavior.doing, held, if evening.tension.is_ready() { some(tone) } else { none })
}

// Here the ring fills toward the end of the step. A toss lights the tag, and then the ring empties.
fn trial_tag(pen: Pen, center: Vector, step: Step, evening: Evening) {
  share = match step {
    :lead(line, _) => max(0.0, 1.0 - (line - evening.kelpie.position.x).abs() / steps.lead_length)
    :go_behind => 0.0
    :come_back => 0.5
    :brush(_, brushed_ms) => F64(brushed_ms) / F64(steps.brushing_ms)
    :retreat(_, tossed_ms) => 1.0 - F64(tossed_ms) / F64(steps.toss_ms)
  }

  light = if step is :retreat(_, _) { some(gold) } else { none }
  tag(pen, center, coaching.doing(step, evening), share, light)
}

fn tag(pen: Pen, center: Vector, words: Str, share: F64, light: Str?) {
  (ground, ink) = if light is some(tone) { (tone, night) } else { (night, cream) }
  pen.font = "600 15px system-ui, sans-serif"
  width = pen.measure_text(words).width + 48.0
  left = center.x - width / 2.0
  pen.fill_style = ground
  pen.begin_path()
  pen.round_rect(left, center.y - 15.0, width, 30, 15)
  pen.fill()
  pen.fill_style = ink
  pen.fill_text(words, center.x + 10.0, center.y + 1.0)
  ring(pen, xy(left + 17.0, center.y), 1.0, "rgb(255 255 255 / 0.25)")
  ring(pen, xy(left + 17.0, center.y), share, ink)
}

fn ring(pen: Pen, center: Vector, share: F64, color: Str) {
  pen.stroke_style = color
  pen.line_width = 3
  pen.begin_path()
  pen.arc(center.x, center.y, 7, -tau / 4.0, tau * (share - 0.25))
  pen.stroke()
}

// An arrow points down at the next mark. If that's out of the window, or far from the tag's row,
// the arrow goes at the end of that row, and points the way.
fn signpost(pen: Pen, view: Camera, row: F64, step: Step, evening: Evening) {
  if step is :brush(_, _) { return }
  place = step.mark(evening.kelpie, evening.player)
  mark = pixel_above(view, place, 0.0)
  is_in_sight = 12.0 < mark.x < view.window.x - 12.0 and (mark.y - row).abs() < 60.0
  side = if place.x < evening.player.position.x { -1.0 } else { 1.0 }
  pen.save()
  if is_in_sight {
    pen.translate(mark.x, mark.y - 4.0)
  } else {
    pen.translate(view.window.x / 2.0 + side * (view.window.x / 2.0 - 5.0), row)
    pen.rotate(-side * tau / 4.0)
  }

  pen.line_join = :round
  pen.line_width = 4
  pen.stroke_style = night
  pen.stroke(Path2D(arrow))
  paint.shape(pen, arrow, gold)
  pen.restore()
}

// What it has just learned floats up from its head.
fn lesson(pen: Pen, from: Vector, evening: Evening) {
  (learned, age) = narration.fresh_lesson(evening) else return
  words = narration.score(learned)
  pen.save()
  pen.global_alpha = min(1.0, 3.0 * (1.0 - age))
  pen.font = "italic 700 22px Georgia, serif"
  pen.line_join = :round
  pen.line_width = 5
  pen.stroke_style = night
  pen.stroke_text(words, from.x, from.y - 36.0 * age)
  pen.fill_style = if learned.behavior.is_lesson { good } else { bad }
  pen.fill_text(words, from.x, from.y - 36.0 * age)
  pen.restore()
}
