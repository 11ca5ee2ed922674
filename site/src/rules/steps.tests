import ./fixtures { offset_at }
import ./player { Intent }

// It faces left.
const midway = Kelpie { position: xy(0.0, 2.0) }

fn at(x: F64, y: F64 = 2.0, intent: Intent = Intent {}) -> Player {
  Player { position: xy(x, y), intent }
}

fn brushing_at(x: F64) -> Player { at(x, intent: Intent { holds_brush: true }) }

test "the line is 8 meters toward the farther end, or leftward on a tie" {
  (x, line, way) = each((2.0, -6.0, -1.0), (-0.5, 7.5, 1.0), (0.0, -8.0, -1.0))
  step = Step.first(:lead, Kelpie { position: xy(x, 2.0) })
  expect step == :lead(line, way)
  expect step.after(Kelpie { position: xy(line - 0.01 * way, 2.0) }, at(0.0), 20) == :next(step)
  expect step.after(Kelpie { position: xy(line, 2.0) }, at(0.0), 20) == :finished
}

test "it follows at a meter a second, from 4 meters down to 2, and only while the gaze is off" {
  (x, is_looking, followed_to) = each(
    (4.0, false, 0.5),
    (4.01, false, 0.0),
    (3.0, true, 0.0),
    (2.25, false, 0.25),
    (1.9, false, 0.0),
  )

  var led = midway
  Step.lead(-8.0, -1.0).guide(edit led, at(x, intent: Intent { is_looking }), 0.5)
  expect led.position == xy(followed_to, 2.0)
  expect (led.behavior == :approach and led.facing == 1.0) == (followed_to > 0.0)
}

test "from any side, it follows no nearer than 2 meters and never off its range" (degrees: u16) {
  var led = Kelpie { position: xy(0.0, each(0.6, 2.0, 3.7)) }
  place = shore.on_beach(led.position + offset_at(degrees, 3.9))
  least = min(2.0, (place - led.position).length()) - 1e-9
  for _ in 0..100 {
    Step.lead(-8.0, -1.0).guide(edit led, Player { position: place }, 0.05)
    expect (place - led.position).length() >= least and led.velocity.length() < 1.001
    expect shore.in_range(led.position) == led.position
  }
}

test "the marks of Stay count within half a meter, and only in their order" {
  expect Step.go_behind.after(midway, at(2.5), 20) == :next(:come_back)
  expect Step.go_behind.after(midway, at(3.0, y: 2.51), 20) == :next(:go_behind)
  expect Step.go_behind.after(midway, at(-3.0), 20) == :next(:go_behind)
  expect Step.come_back.after(midway, at(3.0), 20) == :next(:come_back)
  expect Step.come_back.after(midway, at(-2.49), 20) == :next(:come_back)
  expect Step.come_back.after(midway, at(-3.5), 20) == :finished
}

test "it doesn't move or turn for Stay, even for the brush" {
  var stayed = midway
  each(Step.go_behind, Step.come_back).guide(edit stayed, brushing_at(2.4), 0.05)
  expect stayed == midway
}

test "brushing counts only with the brush out and in reach, and two seconds bring a toss" {
  step = Step.brush(1, 1960)
  expect step.after(midway, at(-2.4), 40) == :next(step)
  expect step.after(midway, brushing_at(-2.61), 40) == :next(step)
  expect step.after(midway, brushing_at(-2.6), 39) == :next(:brush(1, 1999))
  expect step.after(midway, brushing_at(-2.6), 40) == :next(:retreat(1, 0))
}

test "it leans into the brush from where it stands, but not while it tosses its head" {
  var groomed = midway
  Step.brush(0, 0).guide(edit groomed, brushing_at(2.4), 0.05)
  expect groomed == Kelpie { ..midway, behavior: :accept_brush, facing: 1.0 }
  Step.retreat(0, 0).guide(edit groomed, brushing_at(2.4), 0.05)
  expect groomed == Kelpie { ..midway, facing: 1.0 }
}

test "a retreat has a second and a half to get past 3 meters, and the third one finishes" {
  step = Step.retreat(1, 1480)
  expect step.after(midway, brushing_at(-3.0), 19) == :next(:retreat(1, 1499))
  expect step.after(midway, brushing_at(-3.0), 20) == :too_slow
  expect step.after(midway, brushing_at(-3.01), 20) == :next(:brush(2, 0))
  expect step.after(midway, brushing_at(-3.01), 21) == :too_slow
  expect Step.retreat(2, 0).after(midway, brushing_at(-3.01), 20) == :finished
}
