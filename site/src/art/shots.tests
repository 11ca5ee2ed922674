import ../rules/fixtures { at_work, run }
import ../rules/player { Intent }
import ../rules/rides
import ../rules/signs { Part, Sign }
import ./camera { size_at }
import ./panels { question_heights, question_in }
import ./pose { Pose }
import ./skeleton { Leg, Skeleton }

test "their feet are on the same row however far apart they are, and higher in a trial" {
  (height, at_work_row, on_trial_row) =
    each((320.0, "160", "160"), (440.0, "280", "235"), (1000.0, "660", "660"))
  evening = at_work(:stand, kelpie_at: xy(each(-1.0, 9.0), 2.0))
  rows = [evening, Evening { ..evening, phase: :on_trial(:go_behind, 0) }].map(now => {
    choose(now, xy(640.0, height)).pixel_of(on_stage(now.player.position)).y.to_fixed(0)
  })

  expect rows == [at_work_row, on_trial_row]
}

test "the player and the kelpie are both in view, however far apart" {
  window = each(xy(1280.0, 720.0), xy(390.0, 800.0))
  evening = at_work(:stand, kelpie_at: each(xy(10.0, 0.6), xy(-1.5, 3.7)))
  view = choose(evening, window)
  for place in [evening.kelpie.position, evening.player.position] {
    pixel = view.pixel_of(on_stage(place))
    expect 0.0 < pixel.x < window.x and 0.0 < pixel.y < window.y * 0.7
  }
}

fn offered_at(player_at: Vector, kelpie_from: Vector) -> Evening {
  var evening = at_work(:stand, kelpie_at: kelpie_from, player_at: player_at)
  rides.plan_offer(edit evening)
  run(edit evening, Intent {}, 20_000, moment_ms: 50)
  expect evening.phase is :offering(_)
  evening
}

fn signs_of(part: Part) -> List<Sign> { Sign.all.filter(sign => sign.part == part) }

// The furthest that an ear reaches, each hoof's sole, and the line of the tail.
fn extremities(bones: Skeleton) -> List<Vector> {
  var points = [-1.0, 0.0, 1.0].flat_map(spread => bones.tail(spread))
  points.push(bones.poll() + xy(32.0, -32.0))
  for leg in Leg.all { points.push(bones.joints(leg).fetlock + xy(0.0, 16.0)) }
  points
}

// The corners of the box that holds the ears, tail and legs of all 80 offers, as they move.
fn corners_of_every_offer() -> List<Vector> {
  var low = Vector {}, high = Vector {}
  for ears in signs_of(:ears) {
    for tail in signs_of(:tail) {
      for weight in signs_of(:weight) {
        pose = Pose.offering([ears, tail, weight])
        for frame in 0..100 {
          for point in extremities(Skeleton { pose, time: F64(frame) / 20.0 }) {
            low = xy(min(low.x, point.x), min(low.y, point.y))
            high = xy(max(high.x, point.x), max(high.y, point.y))
          }
        }
      }
    }
  }

  [low, xy(low.x, high.y), xy(high.x, low.y), high]
}

fn expect_signs_clear(evening: Evening, points: [Vector], window: Vector, panels: Panels) {
  view = choose(evening, window, panels: panels)
  for pixel in points.map(point => view.pixel_of(point)) {
    expect 0.0 < pixel.x < window.x and 0.0 < pixel.y < panels.dock_top
    expect pixel.x < panels.tools_corner.x or pixel.y > panels.tools_corner.y
  }

  // An ear, which is 27 centimeters long, is never shrunk to a speck to make it fit.
  expect 27.0 * view.zoom > 9.0
}

test "wherever an offer is made, its signs are in the window and nothing is in front of them" {
  corners = corners_of_every_offer()
  player_at = xy(each(-11.0, -7.5, 0.0, 7.5, 11.0), each(0.3, 4.0))
  evening = offered_at(player_at, xy(each(-10.0, 10.0), 2.0))
  (place, facing) = (evening.kelpie.position, evening.kelpie.facing)
  points = corners.map(corner => on_stage(place) + xy(corner.x * facing, corner.y) * size_at(place))

  // The player and their lantern reach less than half a meter toward it.
  expect points.all(point => (on_stage(player_at).x - point.x) * facing > 50.0)

  for width in 320..=2560 by 40 {
    for height in 320..=1440 by 40 {
      window = xy(F64(width), F64(height))
      for question_height in question_heights {
        for has_touch_screen in [false, true] {
          panels = question_in(window, question_height, has_touch_screen)
          expect_signs_clear(evening, points, window, panels)
        }
      }
    }
  }
}

test "a panel that fills the window doesn't turn the picture over" {
  evening = offered_at(xy(0.0, 2.0), xy(5.0, 2.0))
  window = xy(100.0, 100.0)
  panels = question_in(window, each(100.0, 88.0), false)
  expect choose(evening, window, panels: panels).zoom > 0.0
}
