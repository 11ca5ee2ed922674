// The canvas, which fills the window.
import browser
import page
import ./art/panels { Panels }
import ./art/scene { Scene }
import ./art/tracking
import ./controls
import ./game
import ./narration
import ./pause
import ./rules/play
import ./rules/player { longest_moment_ms }
import ./rules/vector { Vector, xy }

var picture = Scene(game.tonight, window_size())

fn window_size() -> Vector {
  (width, height) = Window.size()
  xy(F64(max(width, 1)), F64(max(height, 1)))
}

// The picture makes no way for the title or a card, so with those this is none.
fn measure_panels() -> Panels? {
  progress = page.rect(".progress")
  dock = try page.rect(if progress is none { ".question" } else { ".dock" })
  tools = try page.rect(".tools")
  Panels {
    dock: if progress is none { :question } else { :controls },
    dock_top: dock.y,
    tools_corner: xy(tools.x, tools.y + tools.height),
    progress_corner: progress.map(box => xy(box.x + box.width, box.y + box.height)) else Vector {},
  }
}

// Gives the canvas a pixel for each of the screen's, up to a point, and returns how many that is
// for each of the page's.
fn fit(canvas: HTMLCanvasElement, size: Vector) -> F64 {
  density = min(window.device_pixel_ratio, 2.0)
  (width, height) = ((size.x * density).to_int_clamped(), (size.y * density).to_int_clamped())
  if canvas.width != width or canvas.height != height {
    canvas.width = width
    canvas.height = height
  }

  density
}

// A slow frame is steered a moment at a time, or a stride could overshoot the pointer and turn
// back.
fn pass_moment(ms: Int) {
  if pause.reading is none { play.advance(controls.next_intent(@picture.camera), ms) }
  @picture.follow(game.tonight, window_size(), measure_panels(), F64(ms) / 1000.0)
}

fn animate(canvas: HTMLCanvasElement) {
  pen = canvas.get_context("2d") else return
  var last_frame = await Window.next_frame()
  loop {
    now = await Window.next_frame()

    // A hidden tab gets no frames, so a long gap counts as a short one.
    ms = (now.floor() - last_frame.floor()).to_int_clamped(0, 250)
    last_frame = now
    for played in 0..ms by longest_moment_ms { pass_moment(min(longest_moment_ms, ms - played)) }

    // The panels are measured again once they show this frame's advice.
    await next_draw()
    panels = measure_panels()
    tracking.make_way(edit @picture.camera, game.tonight, panels)
    density = fit(canvas, window_size())
    pen.set_transform(density, 0, 0, density, 0, 0)
    @picture.draw(pen, game.tonight, panels)
  }
}

pub view Stage() {
  <canvas
    id="stage"
    role="img"
    aria-label={narration.description(game.tonight)}
    on.pointerdown={controls.press_pointer(event)}
    on.pointermove={controls.move_pointer(event)}
    on.pointerup={controls.release_pointer(event)}
    on.pointercancel={controls.cancel_pointer(event)}
    on.mount={await animate(element)}
  ></canvas>
}
