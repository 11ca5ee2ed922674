// The shingle and the turf behind it, in the stage's units.
import browser
import ../rules/vector { Vector, xy }
import ./camera { Camera }
import ./paint { Color, Pen, rgb, scatter }

// Scenery is scattered this far each way, which is well past where anyone can walk.
const extent = 2200.0

data Beach { pen: Pen, view: Camera, darkness: F64, time: F64 }

pub fn draw(pen: Pen, view: Camera, darkness: F64, time: F64) {
  beach = Beach { pen, view, darkness, time }
  beach.sand()
  beach.pebbles()
  beach.standing_stone(xy(-1190.0, 70.0), 1.0)
  beach.standing_stone(xy(1200.0, 110.0), -0.8)
  beach.turf()
}

pub fn draw_reeds(pen: Pen, view: Camera, darkness: F64, time: F64) {
  beach = Beach { pen, view, darkness, time }
  for x in [-1500.0, -930.0, -850.0, 760.0, 1330.0, 1420.0] { beach.reeds(x) }
}

fn Beach.tint(self, at_dusk: u32) -> Color { rgb(at_dusk).mix(rgb(0x0c142c), 0.55 * @darkness) }

fn Beach.spot(self, index: Int, salt: Int, top: F64, depth: F64) -> Vector? {
  x = extent * (2.0 * scatter(index, salt) - 1.0)
  if @view.shows(x, 60.0) { xy(x, top + depth * scatter(index, salt + 1).powi(2)) } else { none }
}

// Fills everything below a wavy line.
fn Beach.fill_below(self, top: F64, phase: F64) {
  left = @view.point_at(Vector {}).x
  corner = @view.point_at(@view.window)
  @pen.begin_path()
  for step in 0..=70 {
    x = left + (corner.x - left) * F64(step) / 70.0
    @pen.line_to(x, top + 6.0 * (x / 170.0).sin() + 2.5 * (x / 53.0 + phase).sin())
  }

  @pen.line_to(corner.x, max(corner.y, top + 20.0))
  @pen.line_to(left, max(corner.y, top + 20.0))
  @pen.fill()
}

fn Beach.sand(self) {
  lap = 4.0 * (@time * 0.9).sin()
  @pen.fill_style = "rgb(190 215 235 / 0.1)"
  @fill_below(-26.0 - lap, -@time * 0.5)
  @pen.fill_style = @tint(0xdfe6f0).css(alpha: 0.6)
  @fill_below(-13.0 + lap, @time * 0.6)
  @pen.fill_style = paint.fade(@pen, -10.0, 230.0, [
    @tint(0x474865), @tint(0x6a5a6e), @tint(0x5a4c60), @tint(0x41394f),
  ])
  @fill_below(-10.0 + lap, @time * 0.6 + 0.7)
}

fn Beach.pebbles(self) {
  (shade, light) = (@tint(0x37334b).css(), @tint(0x8a7888).css())
  for pebble in 0..420 {
    center = @spot(pebble, 20, 10.0, 215.0) else continue
    radius = 2.0 + 9.0 * scatter(pebble, 22).powi(4)
    paint.oval(@pen, center, radius * 1.3, radius * 0.65, shade)
    paint.oval(@pen, center - xy(0.0, radius * 0.3), radius, radius * 0.4, light)
  }
}

fn Beach.reeds(self, x: F64) {
  if not @view.shows(x, 120.0) { return }
  color = @tint(0x1b2c3a).css()
  for reed in 0..16 {
    foot = xy(x + 90.0 * scatter(reed, 30) - 45.0, 14.0 * scatter(reed, 31) - 12.0)
    height = 60.0 + 65.0 * scatter(reed, 32)
    tip = foot + xy((foot.x - x) * 0.5 + 6.0 * (@time + F64(reed)).sin(), -height)
    paint.line(@pen, [foot, foot - xy(0.0, height * 0.55), tip], 2.0, color)
    if reed % 3 == 0 {
      paint.oval(@pen, tip, 3.0, 10.0, color, tilt: (tip.x - foot.x) / 45.0)
    }
  }
}

const stone = "M-38 4L-43-70-33-160-8-196 20-182 36-110 42 4Q0 14-38 4Z"
const stone_lit_side = "M-8-196L20-182 36-110 42 4 26 7 20-108Z"

// One of these marks each end of the beach.
fn Beach.standing_stone(self, foot: Vector, scale: F64) {
  @pen.save()
  @pen.translate(foot.x, foot.y)
  @pen.scale(scale, scale.abs())
  paint.shape(@pen, stone, @tint(0x33364e).css())
  paint.shape(@pen, stone_lit_side, @tint(0x625a76).css())
  spiral = List.filled_by(
    24,
    turn => xy(-8.0, -115.0) + xy((F64(turn) * 0.7).cos(), (F64(turn) * 0.7).sin()) * F64(turn),
  )
  paint.line(@pen, spiral, 2.5, rgb(0x8fe8d0).css(alpha: 0.25 + 0.5 * @darkness))
  @pen.restore()
}

fn Beach.turf(self) {
  @pen.fill_style = paint.fade(@pen, 215.0, 520.0, [@tint(0x263a3e), @tint(0x111c28)])
  @fill_below(222.0, 2.0)
  for tuft in 0..300 { @tuft(@spot(tuft, 40, 224.0, 420.0) else continue, tuft) }
}

// Every third tuft is heather in flower.
fn Beach.tuft(self, foot: Vector, index: Int) {
  height = 22.0 + 24.0 * scatter(index, 42)
  sway = 3.0 * (@time * 1.3 + foot.x / 90.0).sin()
  (green, purple) = (@tint(0x35514c).css(), @tint(0x9c62a8).css())
  for spread in [-0.5, -0.17, 0.15, 0.45] {
    tip = foot + xy(spread * height + sway, (spread.abs() * 0.6 - 1.0) * height)
    paint.line(@pen, [foot, foot + xy(spread * 10.0, -height * 0.5), tip], 2.0, green)
    if index % 3 == 0 { paint.oval(@pen, tip, 2.6, 7.0, purple, tilt: spread * 1.4) }
  }
}
