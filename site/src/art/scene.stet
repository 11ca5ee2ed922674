// The whole picture. It follows an evening smoothly, and never changes one.
import browser
import ../rules/evening { Evening }
import ../rules/vector { Vector }
import ./backdrop
import ./beach
import ./camera { Camera }
import ./creature { Creature }
import ./cues
import ./figure { Figure }
import ./paint { Pen }

pub data Scene {
  camera: Camera,
  creature: Creature = Creature {},
  figure: Figure = Figure {},
  time: F64 = 0.0,
  darkness: F64 = 0.0,
}

pub fn Scene.new(evening: Evening, window: Vector) -> Scene {
  Scene { camera: Camera.framing(evening, window) }
}

pub fn Scene.follow(edit self, evening: Evening, window: Vector, seconds: F64) {
  @time += seconds
  @darkness += (evening.darkness() - @darkness) * paint.easing(1.5, seconds)
  @creature.follow(evening, @time, seconds)
  @figure.follow(evening, @time, seconds)
  @camera.drift_toward(Camera.framing(evening, window), seconds)
}

pub fn Scene.draw(self, pen: Pen, evening: Evening) {
  pen.save()
  pen.line_cap = :round
  pen.line_join = :round
  backdrop.draw(pen, @camera, @darkness, @time)
  @camera.aim(pen)
  beach.draw(pen, @camera, @darkness, @time)
  @draw_cast(pen, evening)
  pen.restore()
  cues.draw(pen, @camera, evening)
}

// Whoever is further from the water is in front.
fn Scene.draw_cast(self, pen: Pen, evening: Evening) {
  if evening.phase == :waiting {
    @creature.draw(pen, evening)
  } else if evening.player.position.y < evening.kelpie.position.y - 0.3 {
    @figure.draw(pen, evening)
    @creature.draw(pen, evening)
  } else {
    @creature.draw(pen, evening)
    @figure.draw(pen, evening)
  }
}
