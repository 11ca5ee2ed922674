test "a place on the beach is found again from the pixel that shows it" {
  camera = Camera { focus: xy(120.0, -30.0), zoom: 0.8, window: xy(1280.0, 720.0) }
  place = xy(-3.0, 2.5)
  expect (camera.place_at(camera.pixel_of(on_stage(place))) - place).length() < 0.001
}
