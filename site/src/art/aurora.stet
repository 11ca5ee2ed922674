// The Merry Dancers, as the northern lights are called here. They come out for the crossing.
import browser
import ./paint { Pen, rgb }

// The origin is the middle of the horizon.
pub fn draw(pen: Pen, half_width: F64, strength: F64, time: F64) {
  if strength < 0.01 { return }
  curtain = pen.create_linear_gradient(0, -1, 0, 0)
  curtain.add_color_stop(0, rgb(0xb070ff).css(alpha: 0.0))
  curtain.add_color_stop(0.45, rgb(0x7890f0).css(alpha: 0.25))
  curtain.add_color_stop(0.85, rgb(0x50ffb0).css(alpha: 0.7))
  curtain.add_color_stop(1, rgb(0x50ffb0).css(alpha: 0.0))
  pen.fill_style = curtain
  for ray in 0..160 {
    x = half_width * (F64(ray) / 79.0 - 1.02)
    pen.save()
    pen.global_alpha =
      strength * (0.2 + 0.1 * (x / 23.0 + time).sin() + 0.09 * (x / 97.0 - time * 0.6).sin())
    pen.translate(
      x,
      -85.0 + 26.0 * (x / 130.0 + time * 0.3).sin() + 9.0 * (x / 47.0 - time * 0.5).sin(),
    )
    pen.scale(1, 170.0 + 35.0 * (x / 61.0 + time * 0.8).sin())
    pen.fill_rect(0, -1, half_width / 79.0 * 3.0, 1)
    pen.restore()
  }
}
