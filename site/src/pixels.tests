// Reads the canvas back, since the player goes by what's drawn. The colors are written out here,
// and share nothing with the code that paints them.
import test_tabs { BrowserTab, TestColor, css }
import ./helpers { dock_top }
import ./rules/vector { Vector, xy }

pub fn pixel_at(tab: BrowserTab, x: Int, y: Int) -> TestColor {
  tab.color_at(css("#stage"), F64(x), F64(y))
}

// A tag is dark, or lit green or red. A trial's marks are gold.
pub const dark = TestColor { r: 13, g: 20, b: 40, a: 255 }
pub const green = TestColor { r: 127, g: 224, b: 192, a: 255 }
pub const red = TestColor { r: 255, g: 149, b: 130, a: 255 }
pub const gold = TestColor { r: 255, g: 210, b: 63, a: 255 }

pub fn is_coat(color: TestColor) -> Bool { color.r > 120 and color.g > 150 and color.b > 170 }

pub fn is_weed(color: TestColor) -> Bool { color.g > color.r + 50 and color.g > color.b }

// It's a purer red than the player's plaid.
pub fn is_ribbon(color: TestColor) -> Bool { color.r > 185 and color.g < 55 and color.b < 60 }

pub fn is_bonnet(color: TestColor) -> Bool { color == TestColor { r: 39, g: 57, b: 107, a: 255 } }

fn is_plaid(color: TestColor) -> Bool {
  color.r > color.g + 35 and color.r > color.b + 35 and color.g < 130 and not is_ribbon(color)
}

// Its coat is palest at the head, and paler there than anything in the scenery.
pub fn is_pale(color: TestColor) -> Bool { color.r > 215 and color.g > 232 and color.b > 230 }

// Whether the canvas has such a color in the rows from `top` to `bottom`, left of `right`.
pub fn is_drawn(
  tab: BrowserTab,
  top: F64,
  bottom: F64,
  right: F64,
  is_it: fn(TestColor) -> Bool,
) -> Bool {
  for y in reverse top.to_int_clamped()..bottom.to_int_clamped() by 3 {
    for x in 0..right.to_int_clamped() by 7 {
      if is_it(pixel_at(tab, x, y)) { return true }
    }
  }

  false
}

pub fn expect_heads_below_panel(tab: BrowserTab) {
  panel = tab.bounding_box(css(".progress"))
  (right, bottom) = (panel.x + panel.width, panel.y + panel.height)
  expect not is_drawn(tab, 0.0, bottom, right, color => is_bonnet(color) or is_pale(color))
}

fn span(from: Int, to: Int) -> List<Int> {
  List.filled_by(to - from, step => from + step).filter(pixel => pixel >= 0)
}

// Some pixel of the player's plaid, searching up from the controls.
fn find_plaid(tab: BrowserTab) -> (Int, Int) {
  width = tab.bounding_box(css("#stage")).width.to_int_clamped()
  for y in reverse 0..dock_top(tab).to_int_clamped() by 14 {
    for x in 0..width by max(7, width / 50) {
      // The blurred edges of a red tag have the same color, but they're only a pixel wide.
      if [(0, 0), (1, 0), (2, 0), (1, 3)].all(
        ((dx, dy)) => is_plaid(pixel_at(tab, x + dx, y + dy))
      ) {
        return (x, y)
      }
    }
  }

  panic("The player isn't in sight.")
}

// The pixel that the player stands on, to within two or three. Their plaid's hem is 47 centimeters
// up, and their bonnet starts 115 above that.
pub fn find_feet(tab: BrowserTab) -> Vector {
  (column, row) = find_plaid(tab)
  across = span(column - 36, column + 36).filter(x => is_plaid(pixel_at(tab, x, row)))
  middle = across.sum() / across.size
  hem = span(row - 20, row + 40).last_where(y => is_plaid(pixel_at(tab, middle, y)))
    else panic("The plaid has no hem.")
  bonnet = span(0, hem).last_where(y => is_bonnet(pixel_at(tab, middle, y)))
    else panic("There's no bonnet.")
  xy(F64(middle), F64(hem) + F64(hem - bonnet) * 47.0 / 115.0)
}
