import ../rules/bond { Bond }
import ../rules/fixtures { at_work, run }
import ../rules/player { Intent }
import ../rules/rides
import ../rules/signs { Part, Sign }
import ./panels {
  largest_progress_corner, progress_corner, question_heights, question_in, tools_corner,
}
import ./pose { Pose }
import ./skeleton { Leg, Skeleton }

test "a place on the beach is found again from the pixel that shows it" {
  camera = Camera { focus: xy(120.0, -30.0), zoom: 0.8, window: xy(1280.0, 720.0) }
  place = xy(-3.0, 2.5)
  expect (camera.place_at(camera.pixel_of(on_stage(place))) - place).length() < 0.001
}

test "the player and the kelpie are both in view, however far apart" {
  window = each(xy(1280.0, 720.0), xy(390.0, 800.0))
  evening = at_work(:stand, kelpie_at: each(xy(10.0, 0.6), xy(-1.5, 3.7)))
  camera = Camera.framing(evening, window)
  for place in [evening.kelpie.position, evening.player.position] {
    pixel = camera.pixel_of(on_stage(place))
    expect 0.0 < pixel.x < window.x and 0.0 < pixel.y < window.y * 0.7
  }
}

fn offered_at(player_at: Vector, kelpie_from: Vector) -> Evening {
  var evening = at_work(:stand, kelpie_at: kelpie_from, player_at: player_at)
  rides.plan_offer(edit evening)
  run(edit evening, Intent {}, 20_000, moment_ms: 50)
  expect evening.phase is :offering(_)
  evening
}

fn signs_of(part: Part) -> List<Sign> { Sign.all.filter(sign => sign.part == part) }

// The furthest that an ear reaches, each hoof's sole, and the line of the tail.
fn extremities(bones: Skeleton) -> List<Vector> {
  var points = [-1.0, 0.0, 1.0].flat_map(spread => bones.tail(spread))
  points.push(bones.poll() + xy(32.0, -32.0))
  for leg in Leg.all { points.push(bones.joints(leg).fetlock + xy(0.0, 16.0)) }
  points
}

// The corners of the box that holds the ears, tail and legs of all 80 offers, as they move.
fn corners_of_every_offer() -> List<Vector> {
  var low = Vector {}, high = Vector {}
  for ears in signs_of(:ears) {
    for tail in signs_of(:tail) {
      for weight in signs_of(:weight) {
        pose = Pose.offering([ears, tail, weight])
        for frame in 0..100 {
          for point in extremities(Skeleton { pose, time: F64(frame) / 20.0 }) {
            low = xy(min(low.x, point.x), min(low.y, point.y))
            high = xy(max(high.x, point.x), max(high.y, point.y))
          }
        }
      }
    }
  }

  [low, xy(low.x, high.y), xy(high.x, low.y), high]
}

fn expect_signs_clear(evening: Evening, points: [Vector], window: Vector, panels: Panels) {
  camera = Camera.framing(evening, window, panels: panels)
  for pixel in points.map(point => camera.pixel_of(point)) {
    expect 0.0 < pixel.x < window.x and 0.0 < pixel.y < panels.dock_top
    expect pixel.x < panels.tools_corner.x or pixel.y > panels.tools_corner.y
  }

  // An ear, which is 27 centimeters long, is never shrunk to a speck to make it fit.
  expect 27.0 * camera.zoom > 9.0
}

test "wherever an offer is made, its signs are in the window and nothing is in front of them" {
  corners = corners_of_every_offer()
  player_at = xy(each(-11.0, -7.5, 0.0, 7.5, 11.0), each(0.3, 4.0))
  evening = offered_at(player_at, xy(each(-10.0, 10.0), 2.0))
  (place, facing) = (evening.kelpie.position, evening.kelpie.facing)
  points = corners.map(corner => on_stage(place) + xy(corner.x * facing, corner.y) * size_at(place))

  // The player and their lantern reach less than half a meter toward it.
  expect points.all(point => (on_stage(player_at).x - point.x) * facing > 50.0)

  for width in 320..=2560 by 40 {
    for height in 320..=1440 by 40 {
      window = xy(F64(width), F64(height))
      for question_height in question_heights {
        for has_touch_screen in [false, true] {
          panels = question_in(window, question_height, has_touch_screen)
          expect_signs_clear(evening, points, window, panels)
        }
      }
    }
  }
}

test "a panel that fills the window doesn't turn the picture over" {
  evening = offered_at(xy(0.0, 2.0), xy(5.0, 2.0))
  window = xy(100.0, 100.0)
  panels = question_in(window, each(100.0, 88.0), false)
  expect Camera.framing(evening, window, panels: panels).zoom > 0.0
}

test "it draws back from the progress panel no further than it must, and their feet stay put" {
  evening = at_work(:stand)
  (window, corner, percent) = each(
    (xy(1280.0, 720.0), progress_corner(:full, false), "100"),
    // This panel is made up. There are 110 pixels from it to their feet, and the kelpie would
    // take 122.
    (xy(560.0, 320.0), xy(280.0, 50.0), "90"),
  )

  framed = Camera.framing(evening, window)
  panels = Panels {
    dock: :controls,
    progress_corner: corner,
    tools_corner: xy(window.x, 0.0),
    dock_top: window.y,
  }

  cleared = framed.clear_of(panels, evening)
  expect (100.0 * cleared.zoom / framed.zoom).to_fixed(0) == percent
  feet = on_stage(evening.player.position)
  expect (cleared.pixel_of(feet).y - framed.pixel_of(feet).y).abs() < 0.001
}

test "panels that leave no room between them don't turn the picture over" {
  evening = Evening { ..Evening.begin(Bond {}, 1), phase: :working }
  window = xy(each(1.0, 100.0, 320.0), each(1.0, 100.0))
  panels = Panels {
    dock: :controls,
    progress_corner: largest_progress_corner(window),
    tools_corner: tools_corner(window, true),
    dock_top: each(-20.0, 12.0),
  }

  expect Camera.framing(evening, window).clear_of(panels, evening).zoom > 0.0
}
