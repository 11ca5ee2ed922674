// The sky, the hills and the loch. They're far off, so they don't zoom, and barely pan.
import browser
import ../rules/vector { Vector, xy }
import ./aurora
import ./camera { Camera }
import ./paint { Color, Pen, rgb, scatter }

// The origin is the middle of the horizon, and the window is always 720 units high.
data Backdrop { pen: Pen, half_width: F64, pan: F64, darkness: F64, time: F64 }

pub fn draw(pen: Pen, view: Camera, darkness: F64, aurora_strength: F64, time: F64) {
  unit = view.window.y / 720.0
  backdrop = Backdrop {
    pen,
    half_width: view.window.x / 2.0 / unit,
    pan: view.focus.x,
    darkness,
    time,
  }

  pen.save()
  pen.translate(view.window.x / 2.0, view.pixel_of(xy(0.0, camera.horizon)).y)
  pen.scale(unit, unit)
  backdrop.sky()
  backdrop.stars()
  aurora.draw(pen, backdrop.half_width, aurora_strength, time)
  backdrop.moon()
  backdrop.clouds()
  backdrop.hills()
  backdrop.loch()
  backdrop.mist()
  pen.restore()
}

fn Backdrop.tint(self, at_dusk: u32, at_dark: u32) -> Color {
  rgb(at_dusk).mix(rgb(at_dark), @darkness)
}

// Spreads things across the window, and brings those that drift out of one side in at the other.
fn Backdrop.across(self, share: F64, drift: F64) -> F64 {
  span = 2.0 * @half_width + 600.0
  (share * span + drift).floor_mod(span) - span / 2.0
}

fn Backdrop.sky(self) {
  colors = [
    @tint(0x2b3068, 0x070c26), @tint(0x6b5590, 0x101a44), @tint(0xdc8a84, 0x243366),
    @tint(0xffd49a, 0x56588c),
  ]
  @pen.fill_style = paint.fade(@pen, -320.0, 0.0, colors)
  @pen.fill_rect(-@half_width, -1000, 2.0 * @half_width, 1001)
  paint.glow(
    @pen,
    xy(-20.0 - @pan * 0.02, -20.0),
    460.0,
    190.0,
    rgb(0xffe6b0),
    0.9 * (1.0 - @darkness),
  )
}

fn Backdrop.stars(self) {
  for star in 0..110 {
    height = 70.0 + 400.0 * scatter(star, 2)
    twinkle = 0.75 + 0.25 * (@time * 1.7 + F64(star)).sin()
    brightness = (@darkness + height / 600.0 - 0.3 - 0.5 * scatter(star, 3)) * twinkle
    if brightness <= 0.0 { continue }
    radius = 0.6 + scatter(star, 4) * 0.8
    paint.oval(
      @pen,
      xy(@across(scatter(star, 1), 0.0), -height),
      radius,
      radius,
      rgb(0xf4f1ff).css(alpha: brightness),
    )
  }
}

fn Backdrop.moon_x(self) -> F64 { min(210.0, @half_width * 0.5) }

fn Backdrop.moon(self) {
  center = xy(@moon_x(), -140.0 - 45.0 * @darkness)
  paint.glow(@pen, center, 130.0, 130.0, rgb(0xdfe8ff), 0.15 + 0.3 * @darkness)
  paint.oval(@pen, center, 21.0, 21.0, @tint(0xf7dfd2, 0xf6f4e6).css())
  for (x, y, radius) in [(-6.0, -6.0, 5.5), (7.0, 2.0, 4.0), (-2.0, 10.0, 3.0)] {
    paint.oval(@pen, center + xy(x, y), radius, radius, "rgb(120 120 170 / 0.14)")
  }
}

fn Backdrop.clouds(self) {
  for cloud in 0..9 {
    center = xy(@across(scatter(cloud, 5), @time * 2.5), -95.0 - 190.0 * scatter(cloud, 6))
    paint.glow(
      @pen,
      center,
      170.0 + 130.0 * scatter(cloud, 7),
      13.0,
      @tint(0xffc2a6, 0x5a6598),
      0.55,
    )
  }
}

fn Backdrop.hills(self) {
  @ridge(1, 150.0, 0.3, @tint(0x96709a, 0x2a3261))
  @ridge(2, 125.0, 0.04, @tint(0x5f5285, 0x1b234c))
  @ridge(3, 85.0, -0.3, @tint(0x353a63, 0x101735))
  @castle()
}

// Each ridge dips toward the middle, where the loch runs on into the sunset. `floor` is the share
// of its height that's left there.
fn Backdrop.ridge(self, layer: Int, height: F64, floor: F64, color: Color) {
  @pen.fill_style = color.css()
  @pen.begin_path()
  @pen.move_to(-@half_width, 0)
  for step in 0..=90 {
    x = @half_width * (F64(step) / 45.0 - 1.0)
    along = x + @pan * 0.025 * F64(layer)
    slope = 1.0 - (-along * along / 130_000.0).exp()
    phase = along + 900.0 * F64(layer)
    crags =
      0.8 + 0.2 * (phase / 83.0).sin() + 0.09 * (phase / 37.0).sin() + 0.03 * (phase / 14.0).sin()
    @pen.line_to(x, -max(0.0, height * crags * (floor + (1.0 - floor) * slope)))
  }

  @pen.line_to(@half_width, 0)
  @pen.fill()
}

const ruin = "M-75 4Q-50-9-30-10V-24H-24V-20H-16V-25H-8V-56H-3V-52H2V-56H7V-52H11L16-44V-27L25-23 29-11Q60-8 85 4Z"

fn Backdrop.castle(self) {
  @pen.save()
  @pen.translate(-130.0 - @pan * 0.09, 0)
  paint.shape(@pen, ruin, @tint(0x2e3258, 0x0d132e).css())
  paint.shape(@pen, "M1-34V-41Q3-45 5-41V-34Z", "#ffcf87")
  @pen.restore()
}

fn Backdrop.loch(self) {
  colors = [
    @tint(0xe9ab8c, 0x454c80), @tint(0x73608f, 0x1b2852), @tint(0x2f4670, 0x102140),
    @tint(0x21405c, 0x0c2036),
  ]
  @pen.fill_style = paint.fade(@pen, 0.0, 190.0, colors)
  @pen.fill_rect(-@half_width, 0, 2.0 * @half_width, 1000)

  @pen.save()
  @pen.scale(1, -0.55)
  @pen.global_alpha = 0.36
  @hills()
  @pen.restore()
  @shimmer()
}

// A third of the glints gather under the moon.
fn Backdrop.shimmer(self) {
  light = @tint(0xffdcc0, 0xc4d4ff)
  for glint in 0..150 {
    down = 3.0 + 380.0 * scatter(glint, 8).powi(2)
    is_moonlit = glint % 3 == 0
    x = if is_moonlit {
      @moon_x() + (scatter(glint, 9) - 0.5) * (30.0 + down * 0.6)
    } else {
      @across(scatter(glint, 9), @time * 3.0 - @pan * down / 220.0)
    }

    strength = (@time * 1.1 + F64(glint)).sin().abs()
    length = (7.0 + down * 0.2) * (0.5 + strength)
    @pen.fill_style =
      light.css(alpha: strength * (if is_moonlit { 0.15 + 0.35 * @darkness } else { 0.15 }))
    @pen.fill_rect(x - length / 2.0, down, length, 1.0 + down / 250.0)
  }
}

fn Backdrop.mist(self) {
  for bank in 0..6 {
    center = xy(@across(F64(bank) / 6.0, @time * 5.0 - @pan * 0.12), 14.0 * scatter(bank, 10) - 4.0)
    paint.glow(@pen, center, 290.0, 20.0, @tint(0xf6d5d0, 0x8f9ccb), 0.3)
  }
}
