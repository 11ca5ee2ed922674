// Puts flesh on a skeleton: a pale horse, with weed for a mane and tail.
import browser
import ../rules/vector { Vector, xy }
import ./paint { Pen, rgb, scatter }
import ./skeleton { Leg, Skeleton }

const torso = "M26-149Q8-141-14-145C-36-149-50-158-70-149C-92-139-96-112-80-96L-40-94C-22-88-10-78 20-79Q48-78 64-86C82-94 84-116 72-132Z"
const skull = "M-7 3Q-2-5 14-5Q32-3 52 1Q65 1 67 11Q68 19 61 21Q55 26 48 22Q40 21 33 27C22 38 6 35 1 25Q-8 16-7 3Z"
const bow = "M0 0C-8-15-23-18-23-4C-23 7-10 6-5 4L-17 21-8 22 0 7 8 22 17 21 5 4C10 6 23 7 23-4C23-18 8-15 0 0Z"

const weed: List<Text> = ["#14514f", "#1f7a68", "#37a07e", "#1a665c"]

data Horse { pen: Pen, bones: Skeleton, coat: CanvasGradient }

pub fn draw(pen: Pen, bones: Skeleton) {
  coat = paint.fade(pen, -205.0, 0.0, [
    rgb(0xf3f6f0), rgb(0xe0ecea), rgb(0xb0cad2), rgb(0x86a9bb), rgb(0x6f9aaa),
  ])
  horse = Horse { pen, bones, coat }
  horse.leg(:far_hind)
  horse.leg(:far_fore)
  if not bones.pose.is_plaited() { horse.tail() }
  horse.trunk()
  horse.leg(:near_hind)
  horse.leg(:near_fore)
  horse.markings()
  if bones.pose.is_plaited() { horse.plait() }
  horse.head()
  horse.mane()
  horse.ear(1.0)
  horse.ear(-1.0)
  horse.drips()
}

// The outline is moved, and not the pen, so that the coat's shading runs on from part to part.
fn Horse.fill_part(self, outline: Str, origin: Vector, angle: F64) {
  part = Path2D()
  (sin, cos) = (angle.sin(), angle.cos())
  part.add_path(Path2D(outline), a: cos, b: sin, c: -sin, d: cos, e: origin.x, f: origin.y)
  @pen.fill_style = @coat
  @pen.fill(part, :nonzero)
}

fn Horse.leg(self, leg: Leg) {
  skeleton.Joints { top, middle, fetlock, toe } = @bones.joints(leg)
  if leg is :near_hind | :near_fore { @pen.fill_style = @coat } else { @pen.fill_style = "#587c95" }
  muscle = top + (middle - top) * 0.62
  if leg.is_fore {
    paint.limb(@pen, @bones.body(xy(54.0, -116.0)), 20.0, top, 13.5)
    paint.limb(@pen, top, 13.5, muscle, 8.0)
  } else {
    paint.limb(@pen, @bones.hip(), 31.0, top, 21.0)
    paint.limb(@pen, top, 20.0, muscle, 9.5)
  }

  paint.limb(@pen, muscle, 8.0, middle, 6.8)
  paint.limb(@pen, middle, 5.4, fetlock, 4.4)
  @pen.save()
  @pen.translate(fetlock.x, fetlock.y)
  @pen.rotate(toe)
  paint.limb(@pen, Vector {}, 6.0, xy(3.0, 7.0), 5.6)
  paint.shape(@pen, "M-4 8L9 6 14 16H-5Z", "#1b2638")
  @pen.restore()
}

// A point on the head, measured along the face and then toward the jaw.
fn Horse.on_head(self, x: F64, y: F64) -> Vector {
  @bones.poll() + xy(x, y).turned(@bones.pose.face)
}

fn Horse.trunk(self) {
  @fill_part(torso, @bones.body(Vector {}), -@bones.pitch())

  (throat, chest) = (@on_head(9.0, 27.0), @bones.body(xy(76.0, -100.0)))
  hollow = (throat + chest) / 2.0 + (throat - chest).perpendicular().resized(5.0)
  @pen.begin_path()
  paint.curve_through(@pen, List.filled_by(9, step => @bones.crest(F64(step) / 8.0)))
  paint.curve_through(@pen, [throat, hollow, chest])
  paint.curve_through(@pen, [@bones.body(xy(40.0, -100.0))])
  @pen.fill()
}

fn Horse.markings(self) {
  for dapple in 0..34 {
    center = @bones.body(xy(-76.0 + 128.0 * scatter(dapple, 1), -136.0 + 38.0 * scatter(dapple, 2)))
    radius = 1.6 + 2.2 * scatter(dapple, 3)
    paint.oval(@pen, center, radius * 1.2, radius, "rgb(255 255 255 / 0.3)")
  }

  shoulder = [xy(42.0, -132.0), xy(28.0, -112.0), xy(36.0, -90.0)]
  flank = [xy(-36.0, -130.0), xy(-25.0, -112.0), xy(-35.0, -92.0)]
  for crease in [shoulder, flank] {
    paint.line(@pen, crease.map(point => @bones.body(point)), 2.0, "rgb(70 110 140 / 0.22)")
  }
}

fn Horse.head(self) {
  @fill_part(skull, @bones.poll(), @bones.pose.face)
  @pen.save()
  @pen.translate(@bones.poll().x, @bones.poll().y)
  @pen.rotate(@bones.pose.face)
  @pen.clip(Path2D(skull), :nonzero)
  paint.glow(@pen, xy(66.0, 14.0), 34.0, 34.0, rgb(0x3d5a74), 1.0)
  paint.line(
    @pen,
    [xy(6.0, 20.0), xy(10.0, 34.0), xy(28.0, 31.0), xy(33.0, 20.0)],
    1.8,
    "rgb(70 110 140 / 0.3)",
  )
  paint.oval(@pen, xy(59.0, 8.0), 3.6, 2.1, "#22344a", tilt: 0.4)
  paint.line(@pen, [xy(65.0, 17.0), xy(57.0, 18.0), xy(51.0, 15.5)], 1.2, "#22344a")
  @eye(xy(21.0, 7.0))
  @pen.restore()
}

fn Horse.eye(self, center: Vector) {
  open = if @bones.time.floor_mod(4.3) > 4.18 { 0.0 } else { max(0.0, 1.0 - @bones.pose.drowsy) }
  paint.glow(@pen, center, 13.0, 13.0, rgb(0x4fe0b8), 0.5 * open)
  paint.oval(@pen, center, 5.4, 0.9 + 2.9 * open, "#16283a", tilt: -0.45)
  paint.oval(@pen, center + xy(0.8, -1.2), 1.5, 1.2 * open, "#b9ffd9", tilt: -0.45)
}

fn Horse.mane(self) {
  wind = 0.3 + 1.1 * @bones.pose.galloping
  for lock in 0..19 {
    along = 0.06 + F64(lock) / 21.0
    length = (30.0 + 42.0 * scatter(lock, 4)) * (1.15 - 0.6 * along * along)
    @lock(lock, @bones.crest(along) - xy(0.0, 2.0), wind, length)
  }

  for lock in 0..3 {
    @lock(
      lock,
      @on_head(0.0, -3.0),
      @bones.pose.face - 1.65 + 0.2 * F64(lock),
      27.0 - 4.0 * F64(lock),
    )
  }
}

fn Horse.lock(self, index: Int, root: Vector, angle: F64, length: F64) {
  spine = List.filled_by(5, step => {
    along = F64(step) / 4.0
    ripple = 4.5 * along * (@bones.time * 1.8 + F64(index) * 1.3 - along * 6.0).sin()
    root + xy(ripple, length * along).turned(angle)
  })

  paint.frond(@pen, spine, 4.2, weed[index % weed.size])
}

fn Horse.tail(self) {
  for lock, spread in [-1.0, 1.0, -0.6, 0.6, -0.25, 0.3, 0.0] {
    paint.frond(@pen, @bones.tail(spread), 5.5, weed[lock % weed.size])
  }
}

// The plait goes over the hind legs, so that no stride hides it. Its ribbon is tied at the top as
// well as the end, since the loch may cover the end.
fn Horse.plait(self) {
  knots = @bones.plait()
  end = knots[knots.size - 1]
  for spread in [-1.0, 1.0, 0.0] {
    paint.frond(
      @pen,
      [end, end + xy(4.0 * spread, 13.0), end + xy(5.0 * spread, 27.0)],
      5.0,
      weed[1],
    )
  }

  paint.line(@pen, knots, 16.0, weed[0])
  for index, knot in knots {
    side = if index % 2 == 0 { 1.0 } else { -1.0 }
    paint.oval(
      @pen,
      knot + xy(2.0 * side, 0.0),
      9.5,
      5.0,
      if side > 0.0 { "#5cc79f" } else { weed[2] },
      tilt: -0.6 * side,
    )
  }

  @ribbon(knots[2], 0.65)
  @ribbon(end, 1.0)
}

// It's larger than life, and has a pale edge, so that it shows in a small window and in the dark.
fn Horse.ribbon(self, knot: Vector, size: F64) {
  @pen.save()
  @pen.translate(knot.x, knot.y)
  @pen.scale(size, size)
  @pen.stroke_style = "#ffe3d6"
  @pen.line_width = 2.4
  @pen.stroke(Path2D(bow))
  paint.shape(@pen, bow, "#e81c2c")
  paint.oval(@pen, Vector {}, 6.0, 6.0, "#c4101f")
  @pen.restore()
}

// The ears are larger than life, and outlined, since so much hangs on seeing them. `side` is 1 for
// the far one, and -1 for the near.
fn Horse.ear(self, side: F64) {
  pose = @bones.pose
  flick = 0.75 * pose.ear_flick * (2.5 * (@bones.time * (7.0 + side) + side).sin()).clamp(-1.0, 1.0)
  angle = pose.ears + flick + side * (0.14 + 0.65 * pose.ear_droop)
  root = @on_head(1.0 + 2.0 * side, 3.0 - 4.0 * side)
  middle = root + xy(0.0, -13.5).turned(angle)
  tip = middle + xy(0.0, -13.5).turned(angle + side * 1.2 * pose.ear_droop)
  paint.frond(@pen, [root, middle, tip], 7.0, if side > 0.0 { "#c3d7dc" } else { "#f3f6f0" })
  @pen.stroke_style = "rgb(24 48 70 / 0.75)"
  @pen.line_width = 1.1
  @pen.stroke()
  paint.frond(@pen, [(root + middle) / 2.0, middle, (middle + tip * 2.0) / 3.0], 2.2, "#7f9db2")
}

// A kelpie is never dry.
fn Horse.drips(self) {
  for drip in 0..6 {
    fallen = (@bones.time * 0.8 + scatter(drip, 5)).floor_mod(1.0).powi(2)
    from = @bones.body(xy(-22.0 + 11.0 * F64(drip), -82.0))
    paint.oval(@pen, xy(from.x, from.y * (1.0 - fallen)), 1.0, 2.2, "rgb(200 240 255 / 0.6)")
  }
}
