// The player, in a plaid and a blue bonnet, with a lantern.
import browser
import math { tau }
import ../rules/evening { Evening }
import ../rules/vector { Vector, xy }
import ./camera
import ./paint { Pen, rgb }
import ./water

const plaid = "M-9-141Q-21-134-22-110L-31-52Q-4-41 24-52L18-110Q18-134 9-141Z"
const skin = "#eec2a0"

// These are numbers and not flags, so that the figure can ease from one stance to another.
pub data Figure {
  facing: F64 = 1.0,
  // This is 1 when the player looks at the kelpie, and -1 when they look away.
  gaze: F64 = -1.0,
  walking: F64 = 0.0,
  reaching: F64 = 0.0,
  brushing: F64 = 0.0,
  stride: F64 = 0.0,
  time: F64 = 0.0,
  seconds_wet: F64 = 0.0,
}

pub fn Figure.follow(edit self, evening: Evening, time: F64, seconds: F64) {
  player = evening.player
  share = paint.easing(14.0, seconds)
  side = if evening.kelpie.position.x < player.position.x { -1.0 } else { 1.0 }
  speed = if evening.phase is :over(_) { 0.0 } else { player.velocity.length() }
  @facing += (side - @facing) * share
  @gaze += (2.0 * one_if(player.intent.is_looking) - 1.0 - @gaze) * share
  @walking += (min(1.0, speed * 0.8) - @walking) * share
  @reaching += (one_if(player.intent.holds_brush) - @reaching) * share
  @brushing += (one_if(evening.kelpie.behavior == :accept_brush) - @brushing) * share
  @stride += (if player.velocity.x * side < 0.0 { -1.0 } else { 1.0 }) * speed * seconds
    / (0.5 + 0.4 * speed)
  @time = time
  @seconds_wet = if is_soaked(evening) { @seconds_wet + seconds } else { 0.0 }
}

fn one_if(condition: Bool) -> F64 {
  if condition { 1.0 } else { 0.0 }
}

pub fn Figure.draw(self, pen: Pen, evening: Evening) {
  pen.save()
  camera.stand_at(pen, evening.player.position, @facing)
  paint.glow(pen, xy(10.0, 0.0), 210.0, 55.0, rgb(0xffbe6e), 0.3)
  paint.glow(pen, Vector {}, 55.0, 13.0, rgb(0x0b1024), 0.75)
  @leg(pen, 0.5, "#1a1c30")
  @leg(pen, 0.0, "#282a42")
  @upper_body(pen)
  pen.restore()
}

// The origin is on the kelpie's back.
pub fn Figure.draw_riding(self, pen: Pen) {
  paint.line(pen, [xy(-8.0, -6.0), xy(34.0, 14.0), xy(10.0, 60.0)], 12.0, "#282a42")
  paint.line(pen, [xy(10.0, 61.0), xy(21.0, 64.0)], 9.0, "#282a42")
  pen.translate(-8, 62)
  @upper_body(pen)
}

// Up to the chest in the loch, with weed on the bonnet.
pub fn Figure.draw_soaked(self, pen: Pen, evening: Evening) {
  pen.save()
  camera.stand_at(pen, evening.player.position, @facing)
  water.ripples(pen, 0.0, 60.0, @time)
  water.splash(pen, @seconds_wet)
  water.submerge(pen, 92.0 + 2.0 * (@time * 2.0).sin() + 110.0 * (-2.5 * @seconds_wet).exp())
  draw_plaid(pen)
  @head(pen)
  for x in [-14.0, -5.0, 15.0] {
    paint.frond(pen, [xy(0.0, -173.0), xy(x * 1.4, -170.0), xy(x * 1.2, -136.0)], 3.5, "#2f9478")
  }

  pen.restore()
}

pub fn is_soaked(evening: Evening) -> Bool {
  evening.phase.verdict()?.outcome == :soaked and evening.phase is not :riding(_, _)
}

fn Figure.leg(self, pen: Pen, beat: F64, color: Str) {
  swing = tau * (@stride + beat)
  lift = 9.0 * @walking * max(0.0, swing.cos())
  ankle = xy(24.0 * beat - 7.0 + 24.0 * @walking * swing.sin(), -5.0 - lift)
  paint.line(pen, [xy(0.0, -84.0), xy(ankle.x * 0.7 + 3.0 + lift, -44.0), ankle], 11.0, color)
  paint.line(pen, [ankle, ankle + xy(11.0, 1.0)], 9.0, color)
}

fn Figure.upper_body(self, pen: Pen) {
  @brush(pen)
  draw_plaid(pen)
  @head(pen)
  hand = xy(24.0 - 30.0 * @reaching, -88.0)
  paint.line(pen, [xy(-2.0, -126.0), xy(-4.0, -98.0), hand], 10.0, "#6f2630")
  paint.oval(pen, hand + xy(3.0, 2.0), 5.0, 5.0, skin)
  @lantern(pen, hand + xy(3.0, 4.0))
}

fn draw_plaid(pen: Pen) {
  paint.shape(pen, plaid, "#a63f3c")
  pen.save()
  pen.clip(Path2D(plaid), :nonzero)
  for stripe in 0..5 {
    offset = 19.0 * F64(stripe)
    for (shift, width, color) in [
      (0.0, 8.0, "rgb(20 50 55 / 0.42)"),
      (13.0, 1.0, "rgb(255 214 140 / 0.5)"),
    ] {
      pen.fill_style = color
      pen.fill_rect(offset + shift - 42.0, -150, width, 110)
      pen.fill_rect(-40, offset + shift - 138.0, 80, width)
    }
  }

  pen.restore()
}

fn Figure.head(self, pen: Pen) {
  pen.save()
  pen.translate(0, -141)
  pen.scale(max(0.6, @gaze.abs()).copysign(@gaze), 1)
  pen.rotate(0.17 * (1.0 - @gaze))
  paint.oval(pen, xy(1.0, -12.0), 11.5, 13.0, skin)
  paint.shape(pen, "M11-15L16-8 10-6Z", skin)
  paint.shape(pen, "M6-23Q0-14-2-8Q-3 2-15 4Q-12-8-13-20Z", "#b3582c")
  paint.oval(pen, xy(7.0, -14.0), 1.4, 1.7, "#2a2030")
  paint.oval(pen, xy(-1.0, -25.0), 17.0, 7.0, "#27396b", tilt: -0.16)
  paint.oval(pen, xy(-3.0, -34.0), 3.6, 3.6, "#d9524a")
  pen.restore()
  paint.oval(pen, xy(0.0, -139.0), 12.0, 4.5, "#d9b77c")
}

fn Figure.brush(self, pen: Pen) {
  if @reaching < 0.1 { return }
  hand = xy(8.0, -100.0) + xy(42.0, -34.0 + 9.0 * @brushing * (@time * 4.5).sin()) * @reaching
  paint.line(pen, [xy(2.0, -126.0), xy(hand.x * 0.55, -110.0), hand], 10.0, "#6f2630")
  paint.oval(pen, hand + xy(11.0, -2.0), 6.0, 11.0, "#ecd9a0")
  paint.oval(pen, hand + xy(6.0, -2.0), 4.0, 13.0, "#8a5630")
  paint.oval(pen, hand + xy(2.0, -1.0), 5.0, 5.0, skin)
}

fn Figure.lantern(self, pen: Pen, hand: Vector) {
  pen.save()
  pen.translate(hand.x, hand.y)
  pen.rotate(0.04 * (@time * 2.0).sin() + 0.2 * @walking * (@stride * tau).sin())
  paint.glow(pen, xy(0.0, 21.0), 85.0, 85.0, rgb(0xffbe6e), 0.45 + 0.04 * (@time * 9.0).sin())
  paint.shape(pen, "M-1 0H1V5L9 11 8 33H-8L-9 11-1 5Z", "#231c28")
  paint.shape(pen, "M-6 13H6L5 30H-5Z", "#ffe6a6")
  pen.restore()
}
