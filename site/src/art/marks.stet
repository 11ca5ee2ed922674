// What a trial marks out on the beach, in the stage's units.
import browser
import math { tau }
import ../rules/evening { Evening }
import ../rules/shore
import ../rules/steps { Step, mark_radius, retreat_gap }
import ../rules/vector { Vector, xy }
import ./camera { on_stage }
import ./paint { Pen }

pub const gold = "#ffd23f"
const faint = "rgb(244 237 220 / 0.55)"

// `zoom` keeps the strokes a few pixels wide in the smallest window.
pub fn draw(pen: Pen, evening: Evening, zoom: F64) {
  :on_trial(step, _) = evening.phase else return
  width = max(6.0, 4.0 / zoom)
  match step {
    :lead(line, _) => {
      ends = [xy(line, 0.0), xy(line, shore.depth + 0.6)]
      paint.line(pen, ends.map(on_stage), width, gold)
    }
    :go_behind | :come_back => {
      for leg in [Step.go_behind, Step.come_back] {
        place = leg.mark(evening.kelpie, evening.player)
        circle(pen, place, mark_radius, width, if leg == step { gold } else { faint })
      }
    }
    :brush(_, _) => circle(pen, evening.kelpie.position, retreat_gap, width / 2.0, faint)
    :retreat(_, _) => circle(pen, evening.kelpie.position, retreat_gap, width, gold)
  }
}

// Any part that would lie in the loch runs along the water's edge.
fn circle(pen: Pen, center: Vector, radius: F64, width: F64, color: Str) {
  outline = List.filled_by(49, corner => {
    place = center + xy(radius, 0.0).turned(F64(corner) * tau / 48.0)
    on_stage(xy(place.x, max(0.0, place.y)))
  })

  paint.line(pen, outline, width, color)
}
