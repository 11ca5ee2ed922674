// The sizes of the page's panels, for the tests that have no page to measure. layout.tests sees
// that the real ones are no larger.
import ../rules/vector { xy }

pub type Form = folded | compact | full

// These heights are hud.css's. A folded panel that's tapped becomes a compact one.
pub fn form_in(window: Vector, is_unfolded: Bool = false) -> Form {
  if window.y > 580.0 {
    :full
  } else if window.y > 440.0 or is_unfolded {
    :compact
  } else {
    :folded
  }
}

// The progress panel is taller when it tells of a failed save, and in its full form that may wrap.
pub table progress_corner(form: Form, is_unsaved: Bool) -> Vector {
  :folded  | false => xy(255.0, 52.0)
  :folded  | true  => xy(255.0, 65.0)
  :compact | false => xy(255.0, 121.0)
  :compact | true  => xy(255.0, 146.0)
  :full    | false => xy(332.0, 200.0)
  :full    | true  => xy(332.0, 257.0)
}

pub fn largest_progress_corner(window: Vector) -> Vector {
  progress_corner(form_in(window, is_unfolded: true), true)
}

// The buttons stand in a column in a narrow window, and are larger on a touch screen.
pub fn tools_corner(window: Vector, has_touch_screen: Bool) -> Vector {
  match (window.x <= 640.0, has_touch_screen) {
    (true, true) => xy(window.x - 52.0, 103.0)
    (true, false) => xy(window.x - 47.0, 79.0)
    (false, true) => xy(window.x - 182.0, 56.0)
    (false, false) => xy(window.x - 163.0, 45.0)
  }
}

// From one line of advice in a short window, to five over a touch screen's buttons.
pub type DockHeight = Int where 109 <= it <= 255

// With two lines of advice, on a touch screen. This height is style.css's.
pub fn usual_dock_height(window: Vector) -> DockHeight {
  if window.y <= 500.0 { 127 } else { 189 }
}

// The panel that asks about a ride, when it's wide and when it's narrow.
pub const question_heights = [120.0, 200.0]

// What lies over a touch screen's canvas while the player has the controls.
pub fn controls_in(window: Vector, progress: Vector, dock_height: DockHeight) -> Panels {
  Panels {
    dock: :controls,
    progress_corner: progress,
    tools_corner: tools_corner(window, true),
    dock_top: window.y - F64(dock_height),
  }
}

pub fn usual_controls_in(window: Vector) -> Panels {
  controls_in(window, progress_corner(form_in(window), false), usual_dock_height(window))
}

pub fn question_in(window: Vector, height: F64, has_touch_screen: Bool) -> Panels {
  Panels {
    dock: :question,
    dock_top: window.y - height,
    tools_corner: tools_corner(window, has_touch_screen),
  }
}
