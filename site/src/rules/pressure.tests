test "position, pace and gaze each add their part" {
  near = Stance { distance_cm: 400 }
  expect near.pressure() == 16
  expect Stance { ..near, is_looking: true }.pressure() == 40
  expect Stance { ..near, is_behind: true }.pressure() == 26
  expect Stance { ..near, blocks_loch: true }.pressure() == 26
  expect Stance { ..near, holds_brush: true }.pressure() == 22
  expect Stance { ..near, heading: :toward, pace: :creep }.pressure() == 19
  expect Stance { ..near, heading: :toward, pace: :stride }.pressure() == 44
  expect Stance { ..near, heading: :away, is_looking: true }.pressure() == 24
  expect Stance { distance_cm: 200 }.pressure() == 36
}

test "nothing presses from far off" (stance: Stance) {
  expect Stance { ..stance, distance_cm: 800 }.pressure() == 0
}

fn held_at(pressure: Pressure, ms: Int) -> Tension {
  var tension = Tension {}
  _ = tension.feel(0, pressure, false, ms)
  tension
}

test "easing off after a hold is one release" {
  var tension = held_at(70, 1500)
  expect tension.feel(70, 46, false, 20)
  expect not tension.feel(46, 30, false, 20)
}

test "a glance is too short to teach anything, and starts the hold again" {
  var tension = held_at(60, 1480)
  expect not tension.feel(60, 36, false, 20)
  expect tension.held_ms == 0
}

test "pressure that was never noticed can't be released" {
  var tension = held_at(29, 5000)
  expect not tension.feel(29, 0, false, 20)
}

test "coming to a halt isn't a release, but easing a little further is" {
  var tension = held_at(50, 1500)
  expect not tension.feel(50, 40, false, 20)
  expect tension.feel(40, 38, false, 20)
}

test "the kelpie can't release itself by walking off" {
  var tension = held_at(60, 1500)
  expect not tension.feel(10, 10, false, 20)
  expect not tension.is_ready()
}

test "backing away starts a growing hold again, and leaves a whole one to be released" {
  (held_ms, is_release) = each((1480, false), (1500, true))
  var tension = held_at(60, held_ms)
  expect not tension.feel(60, 50, true, 20)
  expect tension.held_ms == (if is_release { 1500 } else { 0 })
  expect tension.feel(50, 48, true, 20) == is_release
}
