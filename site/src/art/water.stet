// What the loch does around something that's in it. The origin is on the surface.
import browser
import math { tau }
import ./paint { Pen, rgb }

pub fn ripples(pen: Pen, x: F64, radius: F64, time: F64) {
  pen.line_width = 2
  for ring in 0..3 {
    age = (time * 0.35 + F64(ring) / 3.0).floor_mod(1.0)
    across = radius * (0.55 + age)
    pen.stroke_style = rgb(0xd5ecff).css(alpha: 1.6 * age * (1.0 - age).powi(2))
    pen.begin_path()
    pen.ellipse(x, 0, across, across * 0.11, 0, 0, tau)
    pen.stroke()
  }
}

// Lowers what's drawn next by `depth`, and hides whatever is under the surface.
pub fn submerge(pen: Pen, depth: F64) {
  if depth <= 0.0 { return }
  pen.begin_path()
  pen.rect(-400, -500, 800, 500)
  pen.clip()
  pen.translate(0, depth)
}
