// What the loch does around something that's in it. The origin is on the surface.
import browser
import math { tau }
import ../rules/vector { xy }
import ./paint { Pen, rgb, scatter }

pub fn ripples(pen: Pen, x: F64, radius: F64, time: F64) {
  pen.line_width = 2
  for ring in 0..3 {
    age = (time * 0.35 + F64(ring) / 3.0).floor_mod(1.0)
    across = radius * (0.55 + age)
    pen.stroke_style = rgb(0xd5ecff).css(alpha: 1.6 * age * (1.0 - age).powi(2))
    pen.begin_path()
    pen.ellipse(x, 0, across, across * 0.11, 0, 0, tau)
    pen.stroke()
  }
}

// Lowers what's drawn next by `depth`, and hides whatever is under the surface.
pub fn submerge(pen: Pen, depth: F64) {
  if depth <= 0.0 { return }
  pen.begin_path()
  pen.rect(-400, -500, 800, 500)
  pen.clip()
  pen.translate(0, depth)
}

// The spray from something that hit the water `age` seconds ago.
pub fn splash(pen: Pen, age: F64) {
  for drop in 0..90 {
    rise = 250.0 + 480.0 * scatter(drop, 1)
    at = xy(420.0 * (scatter(drop, 2) - 0.5) * age, 490.0 * age * age - rise * age)
    radius = 1.5 + 4.0 * scatter(drop, 3)
    if at.y < 0.0 {
      paint.oval(pen, at, radius, radius * 1.3, "rgb(215 238 255 / 0.8)")
    }
  }
}
