import ../rules/bond { Bond }

test "a place on the beach is found again from the pixel that shows it" {
  camera = Camera { focus: xy(120.0, -30.0), zoom: 0.8, window: xy(1280.0, 720.0) }
  place = xy(-3.0, 2.5)
  expect (camera.place_at(camera.pixel_of(on_stage(place))) - place).length() < 0.001
}

test "the player and the kelpie are both in view, however far apart" {
  window = each(xy(1280.0, 720.0), xy(390.0, 800.0))
  var evening = Evening { ..Evening.begin(Bond {}, 1), phase: :working }
  evening.kelpie.position = each(xy(10.0, 0.6), xy(-1.5, 3.7))
  camera = Camera.framing(evening, window)
  for place in [evening.kelpie.position, evening.player.position] {
    pixel = camera.pixel_of(on_stage(place))
    expect 0.0 < pixel.x < window.x and 0.0 < pixel.y < window.y * 0.7
  }
}
