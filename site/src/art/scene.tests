// These follow generated play frame by frame, and work out by geometry what the panels would hide.
import ../rules/attempts
import ../rules/bond { Bond }
import ../rules/evening { Phase }
import ../rules/fixtures { Moves, at_work, intents, play_on, schooled, started }
import ../rules/habits { Habits }
import ../rules/player { Intent }
import ../rules/trials { Trial }
import ../rules/vector { xy }
import ./panels {
  DockHeight, controls_in, form_in, largest_progress_corner, progress_corner, usual_dock_height,
}

fn has_controls(phase: Phase) -> Bool {
  phase is :arriving | :working | :on_trial(_, _) | :shifted(_, _) | :bolting | :leaving
}

// An evening, and the picture that's following it.
data Frame { evening: Evening, scene: Scene }

fn Frame.new(evening: Evening, window: Vector) -> Frame {
  Frame { scene: Scene(evening, window), evening }
}

// Calls `check` on each frame in which the player has the controls, and so the panels show.
fn Frame.play(edit self, asked: [Intent], panels: Panels, check: fn(Frame)) {
  window = copy @scene.camera.window
  for intent in asked {
    _ = play_on(edit @evening, intent)
    is_afoot = has_controls(@evening.phase)
    @scene.follow(@evening, window, if is_afoot { some(panels) } else { none }, 0.05)
    if is_afoot { check(self) }
  }
}

fn Frame.pixel_at(self, place: Vector, point: Vector) -> Vector {
  @scene.camera.pixel_of(camera.on_stage(place) + point * camera.size_at(place))
}

fn Frame.on_player(self, points: [Vector]) -> List<Vector> {
  points.map(point => @pixel_at(@evening.player.position, point))
}

// The points are measured on a kelpie that faces right.
fn Frame.on_kelpie(self, points: [Vector]) -> List<Vector> {
  points.map(
    point => @pixel_at(@evening.kelpie.position, xy(point.x * @scene.creature.facing, point.y))
  )
}

// The pixels that mark out its muzzle and its ears, as they're drawn.
fn Frame.kelpies_head(self) -> List<Vector> {
  bones = @scene.creature.bones
  muzzle = [xy(68.0, 0.0), xy(68.0, 26.0)].map(point => point.turned(bones.pose.face))
  ears = [xy(-30.0, -32.0), xy(30.0, -32.0)]
  @on_kelpie((muzzle + ears).map(offset => bones.poll() + offset))
}

fn is_clear_of_progress(pixel: Vector, panels: Panels) -> Bool {
  pixel.x > panels.progress_corner.x or pixel.y > panels.progress_corner.y
}

fn is_clear_of_tools(pixel: Vector, panels: Panels) -> Bool {
  pixel.x < panels.tools_corner.x or pixel.y > panels.tools_corner.y
}

// The corners of a box round the bonnet and the face.
const players_head = [xy(-22.0, -179.0), xy(22.0, -179.0), xy(-22.0, -139.0), xy(22.0, -139.0)]

// The kelpie's head doesn't count while it rears.
fn Frame.expect_heads_clear(self, panels: Panels) {
  expect @on_player(players_head).all(pixel => is_clear_of_progress(pixel, panels))
  if @scene.creature.bones.pose.rearing > 0.05 { return }
  expect @kelpies_head().all(pixel => is_clear_of_progress(pixel, panels))
}

test "wherever the two go, in any window, neither head is behind the progress panel in any frame" (
  seed: u16,
  habits: Habits,
  moves: Moves,
  dock_height: DockHeight,
) {
  window =
    xy(each(320.0, 640.0, 800.0, 1280.0, 2560.0), each(320.0, 441.0, 501.0, 581.0, 720.0, 1440.0))
  panels = controls_in(window, largest_progress_corner(window), dock_height)
  var frame = Frame(Evening.begin(Bond { trust: 60, habits }, seed), window)
  frame.play(intents(moves), panels, now => now.expect_heads_clear(panels))
}

test "through any trial and its shape, in any window, neither head is behind the progress panel" (
  moves: Moves,
  dock_height: DockHeight,
  is_tossing: Bool,
) {
  window = xy(each(320.0, 640.0, 1280.0), each(320.0, 501.0, 581.0, 720.0))
  panels = controls_in(window, largest_progress_corner(window), dock_height)
  inland = each(0.6, 2.0, 3.7)
  bond = Bond { trust: 100, habits: schooled }
  ready = at_work(:stand, bond: bond, kelpie_at: xy(-1.2, inland), player_at: xy(-3.5, inland))
  var evening = started(each(Trial.all), ready)
  if is_tossing { evening.phase = :on_trial(:retreat(2, 0), 0) }

  // A trial gets furthest with the gaze off and the brush out.
  gently = intents(moves).map(intent => Intent { ..intent, is_looking: false, holds_brush: true })
  var frame = Frame(evening, window)
  frame.play(gently, panels, now => now.expect_heads_clear(panels))
}

// The corners of a box round the ribbon.
fn Frame.ribbon(self) -> List<Vector> {
  knot = @scene.creature.bones.plait().last() else panic("A plait has knots.")
  corners = [xy(-23.0, -14.0), xy(23.0, -14.0), xy(-23.0, 22.0), xy(23.0, 22.0)]
  @on_kelpie(corners.map(corner => knot + corner))
}

test "wherever the two go at work, the ribbon is in the window, and clear of the panel and the buttons" (
  seed: u16,
  habits: Habits,
  moves: Moves,
  dock_height: DockHeight,
) {
  window = xy(each(320.0, 640.0, 1280.0), each(320.0, 501.0, 581.0, 720.0))
  progress = each(progress_corner(:folded, false), largest_progress_corner(window))
  panels = controls_in(window, progress, dock_height)
  evening = Evening { ..Evening.begin(Bond { trust: 100, habits }, seed), is_plaited: true }
  var frame = Frame(evening, window)
  frame.play(intents(moves), panels, now => {
    if now.evening.phase != :working { return }
    for pixel in now.ribbon() {
      expect 0.0 < pixel.x < window.x and 0.0 < pixel.y < window.y
      expect is_clear_of_progress(pixel, panels) and is_clear_of_tools(pixel, panels)
    }
  })
}

// The corners of a box round the player, with the lantern and the brush held out on either side.
const players_body = [xy(-62.0, -179.0), xy(62.0, -179.0), xy(-62.0, 0.0), xy(62.0, 0.0)]

fn Frame.expect_in_the_clear(self, panels: Panels) {
  // The plait is taken with the ribbon's lower edge.
  plait = @scene.creature.bones.plait().flat_map(knot => [knot, knot + xy(0.0, 22.0)])
  head_and_tail = @kelpies_head() + @on_kelpie(plait)
  var parts = head_and_tail + @on_kelpie([xy(0.0, 10.0)]) + @on_player(players_body)
  if @evening.phase is :on_trial(step, _) {
    mark = step.mark(@evening.kelpie, @evening.player)
    parts.push(@pixel_at(mark + xy(0.0, 0.5), Vector {}))
  }

  expect parts.all(pixel => pixel.y < panels.dock_top and is_clear_of_tools(pixel, panels))
  feet = @pixel_at(@evening.player.position, Vector {})
  expect 0.0 < feet.x < @scene.camera.window.x and panels.dock_top - feet.y >= 30.0

  // The tag is 30 pixels high.
  tag = cues.tag_center(@scene.camera, @evening, panels)
  expect tag.y + 15.0 < panels.dock_top and head_and_tail.all(pixel => pixel.y < tag.y - 15.0)
}

test "whatever the advice, no control covers either of them or a mark, nor the tag its head or plait" (
  seed: u16,
  rear: habits.Strength,
  moves: Moves,
  trial: Trial?,
  dock_heights: List<DockHeight>,
) {
  window = xy(each(320.0, 375.0, 640.0, 1280.0), each(320.0, 501.0, 720.0, 1440.0))

  // The longest advice follows a failure, which folds the panel in a short window. The advice is
  // smaller there too, and makes the controls 161 pixels high.
  progress = progress_corner(form_in(window), true)
  tallest_dock = if form_in(window) == :folded { 161 } else { 255 }
  bond = Bond { trust: 100, habits: Habits { ..schooled, rear } }
  var evening = Evening { ..Evening.begin(bond, seed), is_plaited: true }
  evening.kelpie.position = xy(-0.5, each(0.6, 3.7))
  evening.resume_work()
  var frame = Frame(evening, window)
  for turn, move in moves {
    if trial is some(asked) { attempts.start(edit frame.evening, asked) }
    dock_height = min(tallest_dock, dock_heights.get(turn) else usual_dock_height(window))
    panels = controls_in(window, progress, dock_height)
    frame.play(intents([move]), panels, now => {
      if now.evening.phase is :working | :on_trial(_, _) { now.expect_in_the_clear(panels) }
    })
  }
}
