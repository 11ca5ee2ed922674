// Colors, and the few strokes that every drawing is made of.
import browser
import math { tau }
import ../rules/vector { Vector }

pub type Pen = CanvasRenderingContext2D

pub data Color { red: F64, green: F64, blue: F64 }
pub Color is vector

pub fn rgb(hex: u32) -> Color {
  Color { red: F64(hex >> 16), green: F64((hex >> 8) & 255), blue: F64(hex & 255) }
}

pub fn Color.mix(self, other: Color, amount: F64) -> Color { self + (other - self) * amount }

pub fn Color.css(self, alpha: F64 = 1.0) -> Text {
  "rgb({@red.round()} {@green.round()} {@blue.round()} / {alpha.round_to(3)})"
}

// A number from 0 to 1 that looks random, but is the same in every frame.
pub fn scatter(index: Int, salt: Int) -> F64 {
  ((F64(index) * 127.1 + F64(salt) * 311.7).sin() * 43758.5453).floor_mod(1.0)
}

// The share of the remaining way to go in one frame, so that easing looks alike at any frame rate.
pub fn easing(rate: F64, seconds: F64) -> F64 { 1.0 - (-rate * seconds).exp() }

pub fn oval(pen: Pen, center: Vector, across: F64, down: F64, color: Str, tilt: F64 = 0.0) {
  pen.fill_style = color
  pen.begin_path()
  pen.ellipse(center.x, center.y, across, down, tilt, 0, tau)
  pen.fill()
}

// A soft light that fades to nothing at its edge.
pub fn glow(pen: Pen, center: Vector, across: F64, down: F64, color: Color, alpha: F64) {
  pen.save()
  pen.translate(center.x, center.y)
  pen.scale(across, down)
  light = pen.create_radial_gradient(0, 0, 0, 0, 0, 1)
  light.add_color_stop(0, color.css(alpha: alpha))
  light.add_color_stop(0.45, color.css(alpha: alpha * 0.35))
  light.add_color_stop(1, color.css(alpha: 0.0))
  pen.fill_style = light
  pen.fill_rect(-1, -1, 2, 2)
  pen.restore()
}

// Colors spaced evenly from `top` down to `bottom`.
pub fn fade(pen: Pen, top: F64, bottom: F64, colors: [Color]) -> CanvasGradient {
  gradient = pen.create_linear_gradient(0, top, 0, bottom)
  for index, color in colors {
    gradient.add_color_stop(F64(index) / F64(colors.size - 1), color.css())
  }

  gradient
}

// Fills an outline that's written as in SVG.
pub fn shape(pen: Pen, outline: Str, color: Str) {
  pen.fill_style = color
  pen.fill(Path2D(outline), :nonzero)
}

// Continues the path with a smooth curve from the first point to the last.
pub fn curve_through(pen: Pen, points: [Vector]) {
  for index, point in points {
    if index == 0 or index == points.size - 1 {
      pen.line_to(point.x, point.y)
    } else {
      middle = (point + points[index + 1]) / 2.0
      pen.quadratic_curve_to(point.x, point.y, middle.x, middle.y)
    }
  }
}

pub fn line(pen: Pen, points: [Vector], width: F64, color: Str) {
  pen.stroke_style = color
  pen.line_width = width
  pen.begin_path()
  curve_through(pen, points)
  pen.stroke()
}

// Fills a tapering bar that has round ends, in the pen's current color.
pub fn limb(pen: Pen, from: Vector, from_radius: F64, to: Vector, to_radius: F64) {
  angle = (to.y - from.y).atan2(to.x - from.x)
  flare = ((from_radius - to_radius) / max(1.0, (to - from).length())).clamp(-1.0, 1.0).acos()
  pen.begin_path()
  pen.arc(from.x, from.y, from_radius, angle + flare, angle - flare + tau)
  pen.arc(to.x, to.y, to_radius, angle - flare, angle + flare)
  pen.fill()
}

// Fills a frond of weed that follows `spine`, and comes to a point.
pub fn frond(pen: Pen, spine: [Vector], half_width: F64, color: Str) {
  var left = List<Vector>(), right = List<Vector>()
  for index, point in spine {
    along = F64(index) / F64(spine.size - 1)
    direction = spine[min(index + 1, spine.size - 1)] - spine[max(index - 1, 0)]
    side = direction.perpendicular().resized(half_width * (0.7 + 2.4 * along) * (1.0 - along))
    left.push(point + side)
    right.push(point - side)
  }

  pen.fill_style = color
  pen.begin_path()
  curve_through(pen, left)
  curve_through(pen, right.reversed())
  pen.fill()
}
