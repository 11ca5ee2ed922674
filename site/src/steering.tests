// These play with a pointer and the real camera, which slides the beach under it.
import ./art/camera
import ./art/panels { usual_controls_in }
import ./art/scene { Scene }
import ./art/tracking
import ./rules/bond { Bond }
import ./rules/evening { Evening }
import ./rules/fixtures { play_on }
import ./rules/habits { Habits }
import ./rules/pressure { Pace }

data Game { evening: Evening, scene: Scene, manner: Intent, pointer: Pointer? = none }

// The kelpie is ashore, three meters to the player's right, and the camera is at rest.
fn Game.new(seed: Int, window: Vector, manner: Intent, habits: Habits = Habits {}) -> Game {
  var evening = Evening.begin(Bond { evenings: 3, trust: 100, habits }, seed)
  evening.kelpie.position = xy(-0.5, 2.0)
  evening.resume_work()
  var scene = Scene(evening, window)
  tracking.make_way(edit scene.camera, evening, usual_controls_in(window))
  Game { scene, evening, manner }
}

fn Game.pixel_of(self, place: Vector) -> Vector { @scene.camera.pixel_of(camera.on_stage(place)) }

fn Game.press(edit self, pixel: Vector) { @pointer = Pointer(1, false, pixel) }

fn Game.move_to(edit self, pixel: Vector) {
  if edit @pointer is some(pointer) { pointer.move_to(pixel) }
}

// Refuses any offer.
fn Game.play(edit self, ms: Int) {
  var intent = copy @manner
  if edit @pointer is some(pointer) {
    intent = pointer.steer(intent, @scene.camera, @evening.player)
  }

  _ = play_on(edit @evening, intent, ms: ms)
  window = copy @scene.camera.window
  @scene.follow(@evening, window, usual_controls_in(window), F64(ms) / 1000.0)
}

const windows = [xy(320.0, 320.0), xy(375.0, 553.0), xy(800.0, 450.0), xy(1280.0, 720.0)]

type MomentMs = Int where 8 <= it <= 50
type Decimeters = Int where -60 <= it <= 60
type Shake = Int where -4 <= it <= 4
type Tremble = (Shake, Shake) where it.0 * it.0 + it.1 * it.1 <= 16

test "wherever a pointer is held, it teaches nothing once the player has stopped, and they stay put" (
  seed: u16,
  habits: Habits,
  pace: Pace,
  is_looking: Bool,
  along: Decimeters,
  inland: Decimeters,
  trembles: List<Tremble>,
  ms: MomentMs,
) {
  var game = Game(seed, each(windows), Intent { pace, is_looking }, habits: habits)
  pressed = game.pixel_of(xy(-2.0 + F64(along) / 10.0, 2.0 + F64(inland) / 20.0))
  game.press(pressed)
  var lessons_by_stop: Int? = none, place_reached: Vector? = none
  for moment in 0..40_000 / ms {
    if trembles.get(moment % (trembles.size + 1)) is some((x, y)) {
      game.move_to(pressed + xy(F64(x), F64(y)))
    }

    game.play(ms)
    (player, lessons) = (game.evening.player, game.evening.lessons.size)
    if lessons_by_stop is some(earlier) { expect lessons == earlier }
    if place_reached is some(place) { expect player.position == place }

    // Whatever has stopped them, a player this slow looks to be standing still.
    if player.velocity.length() < 0.05 { lessons_by_stop = lessons }
    if game.evening.phase == :working and player.intent.direction == Vector {} {
      place_reached = player.position
    }
  }
}

test "a pointer that's held at the window's edge walks the player to the beach's end" {
  (window, pace, side) = (each(windows), each(Pace.all), each(-1.0, 1.0))
  var game = Game(1, window, Intent { pace })
  game.evening.player.position = xy(-0.5 + side * 3.0, 2.0)
  game.evening.kelpie.bout_left_ms = 60_000
  for _ in 0..40 { game.play(50) }
  game.press(xy(window.x / 2.0 + side * (window.x / 2.0 - 8.0), game.pixel_of(xy(0.0, 2.0)).y))
  for _ in 0..400 { game.play(50) }
  expect game.evening.player.position.x * side > 10.7
}

test "a press anywhere in the 30 pixels above the controls walks the player to the inland edge" {
  (window, pace, above) = (each(windows), each(Pace.all), each(1.0, 15.0, 30.0))
  var game = Game(1, window, Intent { pace })
  game.evening.kelpie.position.y = each(0.6, 2.0, 3.7)
  game.evening.kelpie.bout_left_ms = 60_000
  game.evening.player.position.y = each(0.3, 2.0, 3.5)
  for _ in 0..40 { game.play(50) }
  feet = game.pixel_of(game.evening.player.position)
  game.press(xy(feet.x, usual_controls_in(window).dock_top - above))
  for _ in 0..200 { game.play(50) }
  expect game.evening.player.position.y > 3.95
}

// The kelpie keeps still, so only the pointer can move the player.
fn at_rest() -> Game {
  var game = Game(1, xy(800.0, 450.0), Intent {})
  game.evening.kelpie.bout_left_ms = 60_000
  game
}

fn Game.walks(edit self) -> Bool {
  from = copy @evening.player.position
  for _ in 0..40 { @play(50) }
  @evening.player.position != from
}

test "after a stop, four pixels is a tremble, and five is a move" {
  pixels = each(4.0, 5.0)
  var game = at_rest()
  feet = game.pixel_of(game.evening.player.position)
  game.press(feet)
  expect not game.walks()

  // The camera goes after the kelpie, which leaves the pointer a meter from the player.
  game.evening.kelpie.position.x += 2.0
  expect not game.walks()
  game.move_to(feet + xy(pixels, 0.0))
  expect game.walks() == (pixels > 4.0)
}

test "arriving where the pointer is held counts as halting, which from a stride is a release" {
  pace = each(Pace.all)
  var game = at_rest()
  game.evening.player.position.x = -4.5
  game.manner = Intent { is_looking: true, pace }
  expect not game.walks() and game.evening.tension.is_ready()
  game.press(game.pixel_of(xy(-3.5, 2.0)))
  for _ in 0..100 { game.play(50) }
  expect game.pointer?.errand == :done
  expect game.evening.lessons.size == Int(pace == :stride)
}

test "a slow drag is a move, and a tremble at its end isn't" {
  var game = at_rest()
  feet = game.pixel_of(game.evening.player.position)
  game.press(feet)
  expect not game.walks()
  for pixels in 1..=49 { game.move_to(feet - xy(F64(pixels), 0.0)) }
  expect game.walks()
  game.evening.kelpie.position.x += 2.0
  game.move_to(feet - xy(53.0, 0.0))
  expect not game.walks()
}

test "a player who was held up by the kelpie can still ease off by looking away, or by a move" {
  var game = at_rest()
  game.manner.is_looking = true
  game.press(game.pixel_of(game.evening.kelpie.position))
  for _ in 0..60 { game.play(50) }
  expect game.pointer?.errand == :held_up and game.evening.lessons == []
  if each(true, false) { game.manner.is_looking = false } else { game.move_to(xy(10.0, 290.0)) }
  game.play(50)
  expect game.evening.lessons.size == 1
}

test "a pointer that was held up leads the player on once the kelpie is out of the way" {
  var game = at_rest()
  game.manner = Intent { is_looking: true, pace: :creep }
  game.press(game.pixel_of(xy(3.0, 2.0)))
  for _ in 0..80 { game.play(50) }
  expect game.pointer?.errand == :held_up and game.evening.tension.is_ready()
  game.evening.kelpie.position.y = 3.7
  for _ in 0..200 { game.play(50) }
  expect game.evening.player.position.x > 1.0 and game.evening.lessons == []
}
