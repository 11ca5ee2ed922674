// Names an offer's signs from the canvas's pixels, as a player has to. The spots were measured by
// hand, in centimeters from the ground under a kelpie that faces right, so they share nothing with
// the poses. Only the camera is shared, and each pixel that it picks has to be in plain sight.
import test_tabs { BoundingBox, BrowserTab, TestColor, css, wait }
import ./art/camera { Camera }
import ./art/panels { Panels }
import ./art/shots
import ./pixels { is_coat, is_ribbon, is_weed }
import ./rules/evening { Evening }
import ./rules/signs { Sign }
import ./rules/vector { Vector, xy }

pub const frames_a_second = 8

pub type Onlooker { tab: BrowserTab, evening: Evening, view: Camera, covers: List<BoundingBox> }

// `evening` only says where the two of them stand.
pub fn Onlooker.new(tab: BrowserTab, evening: Evening) -> Onlooker {
  stage = tab.bounding_box(css("#stage"))
  tools = tab.bounding_box(css(".tools"))
  panels = Panels {
    dock: :question,
    dock_top: tab.bounding_box(css(".dock")).y,
    tools_corner: xy(tools.x, tools.y + tools.height),
  }

  view = shots.choose(evening, xy(stage.width, stage.height), panels: panels)
  Onlooker { tab, evening, view, covers: tab.bounding_boxes(css("main :not(#stage)")) }
}

fn Onlooker.color_at(self, spot: Vector) -> TestColor {
  kelpie = @evening.kelpie
  offset = xy(spot.x * kelpie.facing, spot.y) * camera.size_at(kelpie.position)
  pixel = @view.pixel_of(camera.on_stage(kelpie.position) + offset)
  around = BoundingBox { x: pixel.x - 4.0, y: pixel.y - 4.0, width: 8.0, height: 8.0 }
  expect 0.0 < pixel.x < @view.window.x and 0.0 < pixel.y < @view.window.y
  expect @covers.filter(cover => cover.overlaps(around)) == []
  @tab.color_at(css("#stage"), pixel.x, pixel.y)
}

// The lantern warms the front hooves a little.
fn is_hoof(color: TestColor) -> Bool {
  color.r is 27..=30 and color.g is 38..=40 and color.b is 56..=57
}

table weight_by(
  is_rump_high: Bool,
  is_haunch_low: Bool,
  is_hind_cocked: Bool,
  is_fore_down: Bool,
  is_knee_out: Bool,
) -> Sign? {
  true  | false | false | true  | false => :weight_square
  true  | false | true  | true  | false => :weight_resting
  false | true  | false | true  | false => :weight_coiled
  true  | false | false | false | true  => :weight_tipping
  _     | _     | _     | _     | _     => none
}

// The top of its head and the root of its tail go with its weight.
table landmarks(weight: Sign) -> (Vector, Vector) {
  :weight_resting => (xy(119.0, -184.0), xy(-81.0, -137.0))
  :weight_coiled  => (xy(88.0, -177.0), xy(-110.0, -106.0))
  :weight_tipping => (xy(146.0, -181.0), xy(-53.0, -142.0))
  else            => (xy(120.0, -184.0), xy(-80.0, -141.0))
}

// How much of a second something spent at one spot.
type Seen = steady | fleeting | absent

table ears_by(upright: Seen, drooping: Seen, flat: Seen) -> Sign? {
  :steady   | _       | :absent => :ears_pricked
  :absent   | :steady | :absent => :ears_lolling
  :absent   | :absent | :steady => :ears_pinned
  :fleeting | _       | _       => :ears_flicking
  _         | _       | _       => none
}

table tail_by(hanging: Seen, arched: Seen, flung: Seen, tucked: Seen, ribbon: Seen) -> Sign? {
  :steady | :absent | :absent   | :absent | :absent => :tail_loose
  :absent | :steady | :absent   | :absent | :absent => :tail_carried
  :absent | :absent | :fleeting | :absent | :absent => :tail_lashing
  :absent | :absent | :absent   | :steady | :absent => :tail_clamped
  _       | :absent | :absent   | _       | :steady => :tail_plaited
  _       | _       | _         | _       | _       => none
}

// Watches for a second, and gives the ears, the tail and the weight, or as many as it can make out.
pub fn Onlooker.signs(self) -> List<Sign> {
  // These keep clear of the foam behind it, from 82 to 108 centimeters up, and of the ribbon's
  // edge. Both are as pale as a coat.
  weight = weight_by(
    is_coat(@color_at(xy(-40.0, -140.0))),
    is_coat(@color_at(xy(-103.0, -77.0))),
    is_hoof(@color_at(xy(-53.0, -15.0))),
    is_hoof(@color_at(xy(50.0, -4.0))),
    is_coat(@color_at(xy(92.0, -80.0))),
  ) else return []

  (poll, root) = landmarks(weight)
  ear_spots = [xy(-4.0, -11.0), xy(14.0, -4.0), xy(-21.0, 4.0)]
  tail_spots = [xy(-26.0, 62.0), xy(-22.0, -20.0), xy(-25.0, -6.0), xy(-12.0, 35.0)]
  var ears = [0; 3], tail = [0; 4], ribbon = 0
  for _ in 0..frames_a_second {
    wait(1s / frames_a_second)
    for at, spot in ear_spots { ears[at] += Int(is_coat(@color_at(poll + spot))) }
    for at, spot in tail_spots { tail[at] += Int(is_weed(@color_at(root + spot))) }
    ribbon += Int(is_ribbon(@color_at(root + xy(-22.0, 77.0))))
  }

  [
    ears_by(seen(ears[0]), seen(ears[1]), seen(ears[2])),
    tail_by(seen(tail[0]), seen(tail[1]), seen(tail[2]), seen(tail[3]), seen(ribbon)),
    some(weight),
  ].filter_map(sign => sign)
}

fn seen(frames: Int) -> Seen {
  if frames == 0 { :absent } else if frames == frames_a_second { :steady } else { :fleeting }
}
