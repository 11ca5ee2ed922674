// What lies over the canvas, in pixels from the window's top left corner. The page measures it in
// every frame, since it depends on the font, on how the words wrap, and on whether there's a touch
// screen.
import ../rules/vector { Vector }

// The panel along the bottom has the controls, or the question of a ride.
pub type Dock = controls | question

pub data Panels {
  dock: Dock,
  dock_top: F64,
  // This is the bottom left corner of the buttons at the top right.
  tools_corner: Vector,
  // This is the bottom right corner of the panel at the top left, which only shows with the
  // controls.
  progress_corner: Vector = Vector {},
}
