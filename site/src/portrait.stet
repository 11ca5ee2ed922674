// A small picture of one sign or one shape, beside what it means.
import browser
import ./art/horse
import ./art/pose { Pose }
import ./art/shapes
import ./art/skeleton { Skeleton }
import ./coaching
import ./rules/signs { Part, Sign }
import ./rules/trials { Trial }
import ./rules/vector { Vector, xy }

const pixels = 200

// The middle and the width of the square of kelpie that's shown, in centimeters.
table crop(part: Part) -> (Vector, F64) {
  :ears   => (xy(124.0, -167.0), 105.0)
  :tail   => (xy(-108.0, -100.0), 180.0)
  :weight => (xy(18.0, -98.0), 290.0)
}

fn animate(canvas: HTMLCanvasElement, sign: Sign) {
  pen = canvas.get_context("2d") else return
  (middle, width) = crop(sign.part)
  zoom = F64(pixels) / width
  pose = Pose.offering([sign])
  var time = 0.0
  loop {
    pen.reset_transform()
    pen.clear_rect(0, 0, pixels, pixels)
    pen.scale(zoom, zoom)
    pen.translate(width / 2.0 - middle.x, width / 2.0 - middle.y)
    horse.draw(pen, Skeleton { pose, time })
    if sign is not (:ears_flicking | :tail_lashing | :weight_tipping) { return }
    time = await Window.next_frame() / 1000.0
  }
}

pub view Portrait(sign: Sign) {
  <li class="sign" class.ominous={sign.is_warning}>
    <canvas
      width={pixels}
      height={pixels}
      aria-hidden="true"
      on.mount={await animate(element, sign)}
    ></canvas>
    <div>
      <small>
        if sign.is_warning { "Warning" } else { "Good sign" }
      </small>
      <h3>{sign.title}</h3>
      <p>{signs.meaning(sign)}</p>
    </div>
  </li>
}

fn sketch(canvas: HTMLCanvasElement, trial: Trial) {
  pen = canvas.get_context("2d") else return
  zoom = F64(pixels) / 300.0

  // The heron is tall, and the others are long.
  feet = if trial == :stay { xy(140.0, 265.0) } else { xy(168.0, 220.0) }
  pen.scale(zoom, zoom)
  pen.translate(feet.x, feet.y)
  pen.line_cap = :round
  shapes.draw(pen, trial, 0.0)
}

pub view ShapePortrait(trial: Trial, best_ms: Int) {
  <li class="sign">
    <canvas
      width={pixels}
      height={pixels}
      aria-hidden="true"
      on.mount={sketch(element, trial)}
    ></canvas>
    <div>
      <small>{trial.title}</small>
      <h3>"It became {trial.shape}"</h3>
      <p>"Best time: {coaching.seconds(best_ms)} seconds"</p>
    </div>
  </li>
}
