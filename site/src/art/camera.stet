// The picture is a flat stage, measured in centimeters, with y running down from the water's edge.
// The camera pans and zooms over it. shots.stet chooses where it looks, and tracking.stet moves it.
import browser
import ../rules/vector { Vector, xy }
import ./paint { Pen }

pub const horizon = -170.0

// A meter inland is this far down the stage.
const foreshortening = 45.0

// Where a place on the beach or the loch is drawn.
pub fn on_stage(place: Vector) -> Vector {
  down = place.y * foreshortening
  xy(place.x * 100.0, if down >= 0.0 { down } else { down / (1.0 + down / horizon) })
}

// How large something at that place is drawn.
pub fn size_at(place: Vector) -> F64 {
  if place.y >= 0.0 { 1.0 + 0.03 * place.y } else { 1.0 / (1.0 - place.y / 12.0) }
}

// `focus` is the point of the stage in the middle of the window, and `zoom` is in pixels a
// centimeter.
pub data Camera { focus: Vector, zoom: F64, window: Vector }

// The camera in which `pixel` shows `point`.
pub fn Camera.showing(point: Vector, pixel: Vector, zoom: F64, window: Vector) -> Camera {
  Camera { focus: point - (pixel - window / 2.0) / zoom, zoom, window }
}

// The pixel `pivot` goes on showing the same point.
pub fn Camera.drawn_back(self, zoom: F64, pivot: Vector) -> Camera {
  Camera.showing(@point_at(pivot), pivot, zoom, @window)
}

pub fn Camera.drift_toward(edit self, goal: Camera, seconds: F64) {
  share = if @window == goal.window { paint.easing(2.5, seconds) } else { 1.0 }
  @focus += (goal.focus - @focus) * share

  // Easing the width that's shown, and not the zoom, keeps their feet on one row meanwhile.
  @zoom = 1.0 / (1.0 / @zoom + (1.0 / goal.zoom - 1.0 / @zoom) * share)
  @window = goal.window
}

pub fn Camera.pixel_of(self, point: Vector) -> Vector { (point - @focus) * @zoom + @window / 2.0 }

// The pixel that shows a point of something that stands at `place`.
pub fn Camera.pixel_by(self, place: Vector, point: Vector) -> Vector {
  @pixel_of(on_stage(place) + point * size_at(place))
}

pub fn Camera.point_at(self, pixel: Vector) -> Vector { (pixel - @window / 2.0) / @zoom + @focus }

// The place on the beach that a pixel shows.
pub fn Camera.place_at(self, pixel: Vector) -> Vector {
  point = @point_at(pixel)
  xy(point.x / 100.0, point.y / foreshortening)
}

pub fn Camera.shows(self, x: F64, margin: F64) -> Bool {
  (x - @focus.x).abs() < @window.x / 2.0 / @zoom + margin
}

// Makes the pen draw in the stage's units.
pub fn Camera.aim(self, pen: Pen) {
  origin = @pixel_of(Vector {})
  pen.translate(origin.x, origin.y)
  pen.scale(@zoom, @zoom)
}

// Makes the pen draw something that stands at `place`. `facing` is 1 for the right, and -1 for the
// left.
pub fn stand_at(pen: Pen, place: Vector, facing: F64) {
  pen.translate(on_stage(place).x, on_stage(place).y)
  pen.scale(size_at(place) * facing, size_at(place))
}
