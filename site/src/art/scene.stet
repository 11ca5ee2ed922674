// The whole picture. It follows an evening smoothly, and never changes one.
import browser
import ../rules/evening { Evening }
import ../rules/vector { Vector }
import ./backdrop
import ./beach
import ./camera { Camera }
import ./creature { Creature }
import ./cues
import ./figure { Figure }
import ./marks
import ./paint { Pen }
import ./panels { Panels }
import ./shots
import ./tracking

pub data Scene {
  camera: Camera,
  creature: Creature = Creature {},
  figure: Figure = Figure {},
  time: F64 = 0.0,
  darkness: F64 = 0.0,
  aurora: F64 = 0.0,
  offshore: F64 = 0.0,
}

pub fn Scene.new(evening: Evening, window: Vector) -> Scene {
  Scene { camera: shots.choose(evening, window) }
}

pub fn Scene.follow(edit self, evening: Evening, window: Vector, panels: Panels?, seconds: F64) {
  @time += seconds
  aurora_due = if is_crossing(evening) { 1.0 } else { 0.0 }
  @offshore = min(aurora_due, @offshore + seconds * max(0.0, -evening.kelpie.position.y) / 20.0)
  @aurora += (aurora_due - @aurora) * paint.easing(0.7, seconds)
  @darkness += (max(evening.darkness(), aurora_due) - @darkness) * paint.easing(1.5, seconds)
  @creature.follow(evening, @time, seconds)
  @figure.follow(evening, @time, seconds)
  tracking.follow(edit @camera, evening, window, panels, seconds)
}

pub fn Scene.draw(self, pen: Pen, evening: Evening, panels: Panels?) {
  pen.save()
  pen.line_cap = :round
  pen.line_join = :round
  backdrop.draw(pen, @camera, @darkness, @aurora, @time)
  @camera.aim(pen)
  @on_beach(pen, () => beach.draw(pen, @camera, @darkness, @time))
  marks.draw(pen, evening, @camera.zoom)
  @draw_layers(pen, evening)
  pen.restore()
  if panels is some(covers) { cues.draw(pen, @camera, evening, covers) }
}

type Layer = reeds | kelpie | player

// Whatever is further inland is in front, and a rider is in front of their mount.
fn Scene.draw_layers(self, pen: Pen, evening: Evening) {
  layers = [
    (0.0, Layer.reeds),
    (evening.kelpie.position.y, Layer.kelpie),
    (evening.player.position.y + 0.3, Layer.player),
  ]
  for (_, layer) in layers.sorted_by(((inland, _)) => inland.ordered_bits()) {
    match layer {
      :reeds => @on_beach(pen, () => beach.draw_reeds(pen, @camera, @darkness, @time))
      :kelpie => @creature.draw(pen, evening)
      :player => if evening.phase != :waiting { @draw_player(pen, evening) }
    }
  }
}

// On the crossing, the beach falls away below the window.
fn Scene.on_beach(self, pen: Pen, draw_part: fn()) {
  pen.save()
  pen.translate(0, @offshore * 900.0)
  draw_part()
  pen.restore()
}

fn Scene.draw_player(self, pen: Pen, evening: Evening) {
  if figure.is_soaked(evening) {
    @figure.draw_soaked(pen, evening)
  } else if evening.phase is :riding(_, _) or is_crossing(evening) {
    pen.save()
    @creature.mount(pen, evening)
    @figure.draw_riding(pen)
    pen.restore()
  } else {
    @figure.draw(pen, evening)
  }
}

fn is_crossing(evening: Evening) -> Bool { evening.phase.verdict()?.outcome == :crossed }
