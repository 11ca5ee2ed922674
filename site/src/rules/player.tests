const kelpie_at = xy(5.0, 2.0)

fn after_a_second(from: Vector, direction: Vector, pace: Pace = :walk) -> Player {
  var player = Player { position: from }
  for _ in 0..20 { player.walk(Intent { direction, pace }, kelpie_at, 0.05) }
  player
}

test "each pace covers its own ground, on a diagonal too" {
  from = xy(0.0, 1.0)
  covered =
    Pace.all.map(pace => (after_a_second(from, xy(1.0, 1.0), pace: pace).position - from).length())
  expect covered.map(meters => meters.to_fixed(2)) == ["0.60", "1.30", "2.60"]
}

test "the heading is as the kelpie sees it" {
  expect after_a_second(xy(0.0, 2.0), xy(1.0, 0.0)).heading(kelpie_at) == :toward
  expect after_a_second(xy(8.0, 2.0), xy(1.0, 0.0)).heading(kelpie_at) == :away
  expect after_a_second(xy(0.0, 1.0), xy(0.0, 1.0)).heading(kelpie_at) == :neither
}

test "pushing at the end of the beach isn't backing away" {
  player = after_a_second(xy(-10.5, 2.0), xy(-1.0, 0.0))
  expect player.position.x == -11.0 and player.heading(kelpie_at) == :neither
}

test "the player can't walk through the kelpie, and isn't shoved by it" {
  expect after_a_second(xy(3.0, 2.0), xy(1.0, 0.0)).position.x.to_fixed(2) == "3.20"
  expect after_a_second(xy(4.0, 2.0), Vector {}).position == xy(4.0, 2.0)
}
