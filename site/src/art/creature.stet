// The kelpie as it's seen in the scene: turning, wading, and melting from one pose into the next.
import browser
import ../rules/evening { Evening }
import ../rules/vector { xy }
import ./camera
import ./horse
import ./paint { Pen, rgb }
import ./pose { Pose, toss }
import ./shapes
import ./skeleton { Skeleton }
import ./water

pub data Creature { bones: Skeleton = Skeleton { pose: Pose {} }, facing: F64 = -1.0 }

fn pose_in(evening: Evening) -> Pose {
  pose = match evening.phase {
    :on_trial(:retreat(_, _), _) => toss
    :working | :on_trial(_, _) => Pose.doing(evening.kelpie.behavior)
    :offering(offer) => Pose.offering(offer.signs())
    :judged(verdict) if verdict.outcome is :saw_through | :snubbed =>
      Pose.offering(verdict.offer.signs())
    :bolting => Pose { ears: -1.2 }
    else => Pose {}
  }

  Pose { ..pose.moving(evening.kelpie.velocity.length()), plait: F64(Int(evening.is_plaited)) }
}

pub fn Creature.follow(edit self, evening: Evening, time: F64, seconds: F64) {
  kelpie = evening.kelpie

  // The pose changes quickly, since the player has to time a release by it.
  goal = pose_in(evening)
  @bones.pose += (goal - @bones.pose) * paint.easing(8.0, seconds)
  @bones.pose.plait = goal.plait
  @facing += (kelpie.facing - @facing) * paint.easing(12.0, seconds)
  @bones.time = time

  speed = kelpie.velocity.length()
  direction = if kelpie.velocity.x * kelpie.facing < 0.0 { -1.0 } else { 1.0 }
  @bones.stride += direction * speed * seconds / (0.6 + 0.4 * speed)
}

// How many centimeters of it are under water. For the crossing it runs on the surface.
fn depth_in(evening: Evening) -> F64 {
  if evening.phase.verdict()?.outcome == :crossed { return 0.0 }
  max(0.0, -evening.kelpie.position.y - 0.25) * 54.0
}

pub fn Creature.draw(self, pen: Pen, evening: Evening) {
  depth = depth_in(evening)
  pen.save()
  camera.stand_at(pen, evening.kelpie.position, @facing)
  paint.glow(
    pen,
    xy(20.0, depth / 2.0 - 110.0),
    260.0,
    200.0,
    rgb(0x8fe8d0),
    max(0.0, 0.16 - depth / 1600.0),
  )
  if evening.kelpie.position.y < -0.25 {
    water.ripples(pen, 0.0, 130.0, @bones.time)
  } else {
    paint.glow(pen, xy(0.0, 0.0), 190.0, 26.0, rgb(0x0b1024), 0.75)
  }

  water.submerge(pen, depth)
  if depth > 70.0 { @draw_fluke(pen, min(1.0, (depth - 70.0) / 50.0)) }
  if evening.phase is :shifted(trial, _) {
    shapes.draw(pen, trial, @bones.time)
    water.splash(pen, F64(evening.shape_shown_ms) / 1000.0)
  } else {
    horse.draw(pen, @bones)
  }

  pen.restore()
}

const fluke = "M30 0Q-10-20-14-72Q-48-78-62-122Q-24-122-6-98Q8-128 44-132Q36-86 4-72Q14-36 70-20Z"

// In deep water it shifts its shape, and grows the tail of a fish.
fn Creature.draw_fluke(self, pen: Pen, growth: F64) {
  pen.save()
  pen.translate(-150, -105.0 * growth)
  pen.rotate(0.16 * (@bones.time * 2.2).sin() - 0.25)
  pen.scale(growth, growth)
  pen.fill_style = paint.fade(pen, -130.0, 0.0, [rgb(0x7fe0c0), rgb(0x2f9478), rgb(0x14514f)])
  pen.fill(Path2D(fluke), :nonzero)
  pen.restore()
}

// Makes the pen draw from the kelpie's back.
pub fn Creature.mount(self, pen: Pen, evening: Evening) {
  camera.stand_at(pen, evening.kelpie.position, @facing)
  water.submerge(pen, depth_in(evening))
  pen.translate(@bones.seat().x, @bones.seat().y)
  pen.rotate(0.2 * @bones.pose.galloping - @bones.pitch())
}
