// What's drawn over the scene to help the player time a release. It's all in the window's pixels.
import browser
import math { tau }
import ../narration
import ../rules/evening { Evening }
import ../rules/pressure { hold_ms }
import ../rules/vector { Vector, xy }
import ./camera { Camera }
import ./paint { Pen, rgb }

const good = "#7fe0c0"
const bad = "#ff9582"
const cream = "#f4eddc"
const night = "#0d1428"

// The rows of pixels between the panel of progress and the controls.
pub data Clearing { top: F64, bottom: F64 }

// The tag's middle is this far from whatever it keeps clear of.
const tag_margin = 18.0

pub fn draw(pen: Pen, view: Camera, evening: Evening, clearing: Clearing) {
  if evening.phase != :working { return }
  above = pixel_above(view, evening.kelpie.position, 250.0)
  below = pixel_above(view, evening.kelpie.position, -12.0)
  x = above.x.clamp(115.0, view.window.x - 115.0)
  y = (below.y + tag_margin).clamp(clearing.top + tag_margin, clearing.bottom - tag_margin)
  pen.text_align = :center
  pen.text_baseline = :middle
  if evening.player.intent.is_looking { gaze(pen, view, evening) }
  tag(pen, xy(x, y), evening)
  lesson(pen, xy(x, above.y), evening)
}

fn pixel_above(view: Camera, place: Vector, height: F64) -> Vector {
  view.pixel_of(camera.on_stage(place) - xy(0.0, height * camera.size_at(place)))
}

fn gaze(pen: Pen, view: Camera, evening: Evening) {
  eye = pixel_above(view, evening.player.position, 155.0)
  target = pixel_above(view, evening.kelpie.position, 150.0)
  spread = (target - eye).perpendicular() * 0.13
  beam = pen.create_linear_gradient(eye.x, eye.y, target.x, target.y)
  beam.add_color_stop(0, rgb(0xffe2a8).css(alpha: 0.4))
  beam.add_color_stop(1, rgb(0xffe2a8).css(alpha: 0.0))
  pen.fill_style = beam
  pen.begin_path()
  for corner in [eye, target + spread, target - spread] { pen.line_to(corner.x, corner.y) }
  pen.fill()
}

// Names what the kelpie is doing. Its ring fills as the pressure is held, and then the tag lights
// up in the color of what a release would teach.
fn tag(pen: Pen, center: Vector, evening: Evening) {
  behavior = evening.kelpie.behavior
  tone = if behavior.is_lesson { good } else { bad }
  (ground, ink) = if evening.tension.is_ready() { (tone, night) } else { (night, cream) }
  pen.font = "600 15px system-ui, sans-serif"
  width = pen.measure_text(behavior.doing).width + 48.0
  left = center.x - width / 2.0
  pen.fill_style = ground
  pen.begin_path()
  pen.round_rect(left, center.y - 15.0, width, 30, 15)
  pen.fill()
  pen.fill_style = ink
  pen.fill_text(behavior.doing, center.x + 10.0, center.y + 1.0)
  ring(pen, xy(left + 17.0, center.y), 1.0, "rgb(255 255 255 / 0.25)")
  ring(pen, xy(left + 17.0, center.y), F64(evening.tension.held_ms) / F64(hold_ms), ink)
}

fn ring(pen: Pen, center: Vector, share: F64, color: Str) {
  pen.stroke_style = color
  pen.line_width = 3
  pen.begin_path()
  pen.arc(center.x, center.y, 7, -tau / 4.0, tau * (share - 0.25))
  pen.stroke()
}

// What it has just learned floats up from its head.
fn lesson(pen: Pen, from: Vector, evening: Evening) {
  (learned, age) = narration.fresh_lesson(evening) else return
  words = narration.score(learned)
  pen.save()
  pen.global_alpha = min(1.0, 3.0 * (1.0 - age))
  pen.font = "italic 700 22px Georgia, serif"
  pen.line_join = :round
  pen.line_width = 5
  pen.stroke_style = night
  pen.stroke_text(words, from.x, from.y - 36.0 * age)
  pen.fill_style = if learned.behavior.is_lesson { good } else { bad }
  pen.fill_text(words, from.x, from.y - 36.0 * age)
  pen.restore()
}
