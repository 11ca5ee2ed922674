import ../rules/attempts
import ../rules/bond { Bond }
import ../rules/habits { Habits }
import ../rules/pressure { Pace }
import ../rules/player { Intent }
import ../rules/rides
import ../rules/trials { Trial }
import ../rules/vector { xy }

type Way = Int where -1 <= it <= 1
type Frames = Int where 1 <= it <= 100
data Walk { along: Way, inland: Way, pace: Pace, is_looking: Bool, frames: Frames }
type Walks = List<Walk> where it.size <= 8

// The corners of a box round the bonnet and the face.
const players_head = [xy(-22.0, -179.0), xy(22.0, -179.0), xy(-22.0, -139.0), xy(22.0, -139.0)]

// The pixels that mark out both heads as they're drawn, but not the kelpie's while it rears.
fn heads(scene: Scene, evening: Evening) -> List<Vector> {
  bones = scene.creature.bones
  muzzle = [xy(68.0, 0.0), xy(68.0, 26.0)].map(point => point.turned(bones.pose.face))
  ears = [xy(-30.0, -32.0), xy(30.0, -32.0)]
  var pixels = List<Vector>()
  for point in players_head { pixels.push(pixel_at(scene, evening.player.position, point)) }
  if bones.pose.rearing > 0.05 { return pixels }
  for offset in muzzle + ears {
    point = bones.poll() + offset
    pixels.push(
      pixel_at(scene, evening.kelpie.position, xy(point.x * scene.creature.facing, point.y))
    )
  }

  pixels
}

fn pixel_at(scene: Scene, place: Vector, point: Vector) -> Vector {
  scene.camera.pixel_of(camera.on_stage(place) + point * camera.size_at(place))
}

// The panel's bottom right corner at its largest, when it tells of a failed save.
fn largest_panel(window: Vector) -> Vector {
  if window.y <= 500.0 { xy(255.0, 146.0) } else { xy(332.0, 257.0) }
}

// From one line of advice in a short window, to five over a touch screen's buttons.
type DockHeight = Int where 109 <= it <= 255

// The corner's buttons are a touch screen's.
fn panels_in(window: Vector, progress_corner: Vector, dock_height: DockHeight) -> Panels {
  tools_corner = if window.x <= 640.0 {
    xy(window.x - 52.0, 103.0)
  } else {
    xy(window.x - 182.0, 56.0)
  }

  Panels { progress_corner, tools_corner, dock_top: window.y - F64(dock_height) }
}

test "wherever the two go, in any window, neither head is behind the progress panel in any frame" (
  seed: u16,
  habits: Habits,
  walks: Walks,
  dock_height: DockHeight,
) {
  window = xy(each(320.0, 640.0, 800.0, 1280.0, 2560.0), each(320.0, 441.0, 501.0, 720.0, 1440.0))
  panel = largest_panel(window)
  var evening = Evening.begin(Bond { trust: 60, habits }, seed), scene = Scene(evening, window)
  for walk in walks {
    direction = xy(F64(walk.along), F64(walk.inland))
    for _ in 0..walk.frames {
      rides.answer(edit evening, false)
      rides.carry_on(edit evening)
      _ = evening.advance(Intent { direction, pace: walk.pace, is_looking: walk.is_looking }, 50)
      has_panel = evening.phase is :arriving | :working | :bolting | :leaving
      panels = if has_panel { some(panels_in(window, panel, dock_height)) } else { none }
      scene.follow(evening, window, none, panels, 0.05)
      expect not has_panel
        or heads(scene, evening).all(head => head.x > panel.x or head.y > panel.y)
    }
  }
}

test "through any trial and its shape, in any window, neither head is behind the progress panel" (
  walks: Walks,
  dock_height: DockHeight,
  is_tossing: Bool,
) {
  window = xy(each(320.0, 640.0, 1280.0), each(320.0, 501.0, 720.0))
  panel = largest_panel(window)
  habits = Habits { approach: 100, stand: 100, accept_brush: 100 }
  var evening = Evening { ..Evening.begin(Bond { trust: 100, habits }, 1), phase: :working }
  evening.kelpie.position = xy(-1.2, each(0.6, 2.0, 3.7))
  evening.player.position.y = evening.kelpie.position.y
  attempts.start(edit evening, each(Trial.all))
  if is_tossing { evening.phase = :on_trial(:retreat(2, 0), 0) }
  var scene = Scene(evening, window)
  for walk in walks {
    direction = xy(F64(walk.along), F64(walk.inland))
    for _ in 0..walk.frames {
      if evening.phase is not (:on_trial(_, _) | :shifted(_, _)) { return }
      _ = evening.advance(Intent { direction, pace: walk.pace, holds_brush: true }, 50)
      scene.follow(evening, window, none, panels_in(window, panel, dock_height), 0.05)
      expect heads(scene, evening).all(head => head.x > panel.x or head.y > panel.y)
    }
  }
}

// The corners of a box round the ribbon.
fn ribbon(scene: Scene, evening: Evening) -> List<Vector> {
  knot = scene.creature.bones.plait().last() else panic("A plait has knots.")
  [xy(-23.0, -14.0), xy(23.0, -14.0), xy(-23.0, 22.0), xy(23.0, 22.0)].map(corner => {
    point = knot + corner
    pixel_at(scene, evening.kelpie.position, xy(point.x * scene.creature.facing, point.y))
  })
}

test "wherever the two go at work, the ribbon is in the window, and clear of the panel and the buttons" (
  seed: u16,
  habits: Habits,
  walks: Walks,
  dock_height: DockHeight,
) {
  window = xy(each(320.0, 640.0, 1280.0), each(320.0, 501.0, 720.0))
  panel = each(xy(255.0, 52.0), largest_panel(window))
  tools = if window.x <= 640.0 { xy(window.x - 46.0, 78.0) } else { xy(window.x - 162.0, 44.0) }
  var evening = Evening { ..Evening.begin(Bond { trust: 100, habits }, seed), is_plaited: true }
  var scene = Scene(evening, window)
  for walk in walks {
    direction = xy(F64(walk.along), F64(walk.inland))
    for _ in 0..walk.frames {
      _ = evening.advance(Intent { direction, pace: walk.pace, is_looking: walk.is_looking }, 50)
      scene.follow(evening, window, none, panels_in(window, panel, dock_height), 0.05)
      if evening.phase != :working { continue }
      for pixel in ribbon(scene, evening) {
        expect 0.0 < pixel.x < window.x and 0.0 < pixel.y < window.y
        expect pixel.x > panel.x or pixel.y > panel.y
        expect pixel.x < tools.x or pixel.y > tools.y
      }
    }
  }
}

// The corners of a box round the player, with the lantern and the brush held out on either side.
const players_body = [xy(-62.0, -179.0), xy(62.0, -179.0), xy(-62.0, 0.0), xy(62.0, 0.0)]

// The kelpie's head and tail as they're drawn, with the ribbon's lower edge.
fn head_and_tail(scene: Scene, evening: Evening) -> List<Vector> {
  bones = scene.creature.bones
  muzzle = [xy(68.0, 0.0), xy(68.0, 26.0)].map(point => point.turned(bones.pose.face))
  head = (muzzle + [xy(-30.0, -32.0), xy(30.0, -32.0)]).map(offset => bones.poll() + offset)
  (head + bones.plait().flat_map(knot => [knot, knot + xy(0.0, 22.0)])).map(point => {
    pixel_at(scene, evening.kelpie.position, xy(point.x * scene.creature.facing, point.y))
  })
}

fn expect_in_the_clear(scene: Scene, evening: Evening, panels: Panels) {
  (player, kelpie) = (evening.player.position, evening.kelpie.position)
  kelpie_parts = head_and_tail(scene, evening)
  var parts = kelpie_parts + players_body.map(point => pixel_at(scene, player, point))
  parts.push(pixel_at(scene, kelpie, xy(0.0, 10.0)))
  if evening.phase is :on_trial(step, _) {
    mark = step.mark(evening.kelpie, evening.player)
    parts.push(pixel_at(scene, mark + xy(0.0, 0.5), Vector {}))
  }

  for pixel in parts {
    expect pixel.y < panels.dock_top
    expect pixel.x < panels.tools_corner.x or pixel.y > panels.tools_corner.y
  }

  feet = pixel_at(scene, player, Vector {})
  expect 0.0 < feet.x < scene.camera.window.x and panels.dock_top - feet.y >= 30.0

  // The tag is 30 pixels high.
  tag = cues.tag_center(scene.camera, evening, panels)
  expect tag.y + 15.0 < panels.dock_top and kelpie_parts.all(pixel => pixel.y < tag.y - 15.0)
}

test "whatever the advice, no control covers either of them or a mark, nor the tag its head or plait" (
  seed: u16,
  rear: habits.Strength,
  walks: Walks,
  trial: Trial?,
  dock_heights: List<DockHeight>,
) {
  window = xy(each(320.0, 375.0, 640.0, 1280.0), each(320.0, 501.0, 720.0, 1440.0))
  (panel, tallest_dock) = if window.y == 320.0 {
    (xy(255.0, 65.0), 161)
  } else {
    (xy(255.0, 146.0), 255)
  }

  schooled = Habits { approach: 100, stand: 100, accept_brush: 100, rear }
  var evening = Evening {
    ..Evening.begin(Bond { trust: 100, habits: schooled }, seed),
    is_plaited: true,
  }

  evening.kelpie.position = xy(-0.5, each(0.6, 3.7))
  evening.resume_work()
  var scene = Scene(evening, window)
  for turn, walk in walks {
    if trial is some(asked) { attempts.start(edit evening, asked) }
    panels = panels_in(window, panel, min(tallest_dock, dock_heights.get(turn) else 126))
    direction = xy(F64(walk.along), F64(walk.inland))
    for _ in 0..walk.frames {
      _ = evening.advance(Intent { direction, pace: walk.pace, is_looking: walk.is_looking }, 50)
      scene.follow(evening, window, none, panels, 0.05)
      if evening.phase is :working | :on_trial(_, _) { expect_in_the_clear(scene, evening, panels) }
    }
  }
}
