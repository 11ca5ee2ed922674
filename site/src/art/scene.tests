import ../rules/attempts
import ../rules/bond { Bond }
import ../rules/habits { Habits }
import ../rules/pressure { Pace }
import ../rules/player { Intent }
import ../rules/rides
import ../rules/trials { Trial }
import ../rules/vector { xy }

type Way = Int where -1 <= it <= 1
type Frames = Int where 1 <= it <= 100
data Walk { along: Way, inland: Way, pace: Pace, is_looking: Bool, frames: Frames }
type Walks = List<Walk> where it.size <= 8

// The corners of a box round the bonnet and the face.
const players_head = [xy(-22.0, -179.0), xy(22.0, -179.0), xy(-22.0, -139.0), xy(22.0, -139.0)]

// The pixels that mark out both heads as they're drawn, but not the kelpie's while it rears.
fn heads(scene: Scene, evening: Evening) -> List<Vector> {
  bones = scene.creature.bones
  muzzle = [xy(68.0, 0.0), xy(68.0, 26.0)].map(point => point.turned(bones.pose.face))
  ears = [xy(-30.0, -32.0), xy(30.0, -32.0)]
  var pixels = List<Vector>()
  for point in players_head { pixels.push(pixel_at(scene, evening.player.position, point)) }
  if bones.pose.rearing > 0.05 { return pixels }
  for offset in muzzle + ears {
    point = bones.poll() + offset
    pixels.push(
      pixel_at(scene, evening.kelpie.position, xy(point.x * scene.creature.facing, point.y))
    )
  }

  pixels
}

fn pixel_at(scene: Scene, place: Vector, point: Vector) -> Vector {
  scene.camera.pixel_of(camera.on_stage(place) + point * camera.size_at(place))
}

// The panel's bottom right corner at its largest, when it tells of a failed save.
fn largest_panel(window: Vector) -> Vector {
  if window.y <= 500.0 { xy(255.0, 146.0) } else { xy(332.0, 257.0) }
}

test "wherever the two go, in any window, neither head is behind the progress panel in any frame" (
  seed: u16,
  habits: Habits,
  walks: Walks,
) {
  window = xy(each(320.0, 640.0, 800.0, 1280.0, 2560.0), each(320.0, 441.0, 501.0, 720.0, 1440.0))
  panel = largest_panel(window)
  var evening = Evening.begin(Bond { trust: 60, habits }, seed), scene = Scene(evening, window)
  for walk in walks {
    direction = xy(F64(walk.along), F64(walk.inland))
    for _ in 0..walk.frames {
      rides.answer(edit evening, false)
      rides.carry_on(edit evening)
      _ = evening.advance(Intent { direction, pace: walk.pace, is_looking: walk.is_looking }, 50)
      has_panel = evening.phase is :arriving | :working | :bolting | :leaving
      scene.follow(evening, window, none, if has_panel { some(panel) } else { none }, 0.05)
      expect not has_panel
        or heads(scene, evening).all(head => head.x > panel.x or head.y > panel.y)
    }
  }
}

test "through any trial and its shape, in any window, neither head is behind the progress panel" (
  walks: Walks,
  is_tossing: Bool,
) {
  window = xy(each(320.0, 640.0, 1280.0), each(320.0, 501.0, 720.0))
  panel = largest_panel(window)
  habits = Habits { approach: 100, stand: 100, accept_brush: 100 }
  var evening = Evening { ..Evening.begin(Bond { trust: 100, habits }, 1), phase: :working }
  evening.kelpie.position = xy(-1.2, each(0.6, 2.0, 3.7))
  evening.player.position.y = evening.kelpie.position.y
  attempts.start(edit evening, each(Trial.all))
  if is_tossing { evening.phase = :on_trial(:retreat(2, 0), 0) }
  var scene = Scene(evening, window)
  for walk in walks {
    direction = xy(F64(walk.along), F64(walk.inland))
    for _ in 0..walk.frames {
      if evening.phase is not (:on_trial(_, _) | :shifted(_, _)) { return }
      _ = evening.advance(Intent { direction, pace: walk.pace, holds_brush: true }, 50)
      scene.follow(evening, window, none, panel, 0.05)
      expect heads(scene, evening).all(head => head.x > panel.x or head.y > panel.y)
    }
  }
}

// The corners of a box round the ribbon.
fn ribbon(scene: Scene, evening: Evening) -> List<Vector> {
  knot = scene.creature.bones.plait().last() else panic("A plait has knots.")
  [xy(-23.0, -14.0), xy(23.0, -14.0), xy(-23.0, 22.0), xy(23.0, 22.0)].map(corner => {
    point = knot + corner
    pixel_at(scene, evening.kelpie.position, xy(point.x * scene.creature.facing, point.y))
  })
}

test "wherever the two go at work, the ribbon is in the window, and clear of the panel and the buttons" (
  seed: u16,
  habits: Habits,
  walks: Walks,
) {
  window = xy(each(320.0, 640.0, 1280.0), each(320.0, 501.0, 720.0))
  panel = each(xy(255.0, 52.0), largest_panel(window))
  tools = if window.x <= 640.0 { xy(window.x - 46.0, 78.0) } else { xy(window.x - 162.0, 44.0) }
  var evening = Evening { ..Evening.begin(Bond { trust: 100, habits }, seed), is_plaited: true }
  var scene = Scene(evening, window)
  for walk in walks {
    direction = xy(F64(walk.along), F64(walk.inland))
    for _ in 0..walk.frames {
      _ = evening.advance(Intent { direction, pace: walk.pace, is_looking: walk.is_looking }, 50)
      scene.follow(evening, window, none, panel, 0.05)
      if evening.phase != :working { continue }
      for pixel in ribbon(scene, evening) {
        expect 0.0 < pixel.x < window.x and 0.0 < pixel.y < window.y
        expect pixel.x > panel.x or pixel.y > panel.y
        expect pixel.x < tools.x or pixel.y > tools.y
      }
    }
  }
}
