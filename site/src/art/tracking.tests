// scene.tests follows generated play.
import ../rules/bond { Bond }
import ../rules/fixtures { at_work }
import ./panels { largest_progress_corner, progress_corner, tools_corner }

test "it draws back from the progress panel no further than it must, and their feet stay put" {
  evening = at_work(:stand)
  (window, corner, percent) = each(
    (xy(1280.0, 720.0), progress_corner(:full, false), "100"),
    // This panel is made up. There are 110 pixels from it to their feet, and the kelpie would
    // take 122.
    (xy(560.0, 320.0), xy(280.0, 50.0), "90"),
  )

  framed = shots.choose(evening, window)
  panels = Panels {
    dock: :controls,
    progress_corner: corner,
    tools_corner: xy(window.x, 0.0),
    dock_top: window.y,
  }

  var cleared = copy framed
  make_way(edit cleared, evening, panels)
  expect (100.0 * cleared.zoom / framed.zoom).to_fixed(0) == percent
  feet = on_stage(evening.player.position)
  expect (cleared.pixel_of(feet).y - framed.pixel_of(feet).y).abs() < 0.001
}

test "panels that leave no room between them don't turn the picture over" {
  evening = Evening { ..Evening.begin(Bond {}, 1), phase: :working }
  window = xy(each(1.0, 100.0, 320.0), each(1.0, 100.0))
  panels = Panels {
    dock: :controls,
    progress_corner: largest_progress_corner(window),
    tools_corner: tools_corner(window, true),
    dock_top: each(-20.0, 12.0),
  }

  var view = shots.choose(evening, window)
  make_way(edit view, evening, panels)
  expect view.zoom > 0.0
}
