// The shapes that the kelpie takes when a trial is passed. Each keeps its pale coat and its weed.
// They face right, in centimeters, and the origin is on the ground beneath them.
import browser
import ../rules/trials { Trial }
import ../rules/vector { Vector, xy }
import ./paint { Pen, rgb }

const shade = "#587c95"
const dark = "#16283a"

pub fn draw(pen: Pen, trial: Trial, time: F64) {
  match trial {
    :lead => otter(pen, time)
    :stay => heron(pen, time)
    :groom => seal(pen, time)
  }
}

const otter_body = "M-150-6Q-104-10-74-44Q-48-86-6-76Q24-70 34-104Q36-138 66-140Q88-140 98-126Q114-122 110-110Q102-98 80-96Q82-56 62-34L64-10Q82-8 80 0H48L40-26Q8-20-22-26L-24-10Q-4-8-6 0H-46L-56-18Q-100 4-150-6Z"

fn otter(pen: Pen, time: F64) {
  paint.shape(pen, "M22-30L26 0H52Q52-8 42-10L46-34ZM-66-26L-66 0H-44L-40-30Z", shade)
  paint.oval(pen, xy(48.0, -133.0), 8.0, 8.0, "#b0cad2")
  coat(pen, otter_body, 140.0)
  paint.oval(pen, xy(49.0, -130.0), 3.5, 4.0, shade)
  paint.oval(pen, xy(107.0, -119.0), 5.5, 4.5, dark)
  whiskers(pen, xy(96.0, -110.0))
  eye(pen, xy(81.0, -124.0))
  weed(pen, [xy(40.0, -118.0), xy(35.0, -102.0), xy(27.0, -86.0), xy(12.0, -76.0)], time)
}

const heron_body = "M-78-92Q-50-150 2-152Q22-152 24-166Q4-186 12-210Q20-232 42-228Q54-226 58-218L56-208Q36-210 32-202Q28-192 42-178Q58-150 36-122Q10-90-30-98Z"

fn heron(pen: Pen, time: F64) {
  paint.line(pen, [xy(-6.0, -104.0), xy(-12.0, -52.0), xy(-4.0, -2.0)], 4.5, "#d9b77c")
  paint.line(pen, [xy(-16.0, -1.0), xy(16.0, -1.0)], 3.5, "#d9b77c")
  paint.line(
    pen,
    [xy(6.0, -104.0), xy(-40.0, -56.0), xy(16.0, -62.0), xy(18.0, -46.0)],
    4.0,
    "#b3935e",
  )
  coat(pen, heron_body, 260.0)
  paint.shape(pen, "M-84-88Q-52-144 0-142Q20-138 12-122Q-16-96-84-88Z", "#7f9db2")
  paint.shape(pen, "M55-220L106-206 54-208Z", "#f1c877")
  eye(pen, xy(43.0, -217.0))
  weed(pen, [xy(28.0, -226.0), xy(19.0, -219.0), xy(44.0, -150.0), xy(38.0, -138.0)], time)
}

const seal_body = "M-112-26Q-126-52-146-58Q-142-38-132-26Q-148-20-154-6Q-130-4-112-12Q-70 2 0 0H40Q84-6 90-52Q92-70 92-82Q116-84 118-98Q116-108 104-112Q94-132 70-130Q44-126 36-96Q28-78-6-74Q-64-66-112-26Z"

fn seal(pen: Pen, time: F64) {
  paint.shape(pen, "M62-30Q86-14 106-2Q80 4 56-8Z", shade)
  coat(pen, seal_body, 130.0)
  for spot in 0..16 {
    place = xy(-62.0 + 110.0 * paint.scatter(spot, 6), -50.0 + 34.0 * paint.scatter(spot, 7))
    paint.oval(pen, place, 4.0, 2.8, "rgb(70 110 140 / 0.4)")
  }

  paint.shape(pen, "M42-44Q50-16 34 3Q14 6-2 2Q20-14 24-40Z", shade)
  paint.oval(pen, xy(114.0, -101.0), 4.5, 4.0, dark)
  whiskers(pen, xy(104.0, -93.0))
  eye(pen, xy(88.0, -110.0))
  weed(pen, [xy(60.0, -126.0), xy(48.0, -116.0), xy(40.0, -102.0), xy(32.0, -88.0)], time)
}

fn coat(pen: Pen, outline: Str, height: F64) {
  pen.fill_style = paint.fade(pen, -height, 0.0, [rgb(0xf3f6f0), rgb(0xe0ecea), rgb(0x86a9bb)])
  pen.fill(Path2D(outline), :nonzero)
}

fn eye(pen: Pen, center: Vector) {
  paint.glow(pen, center, 13.0, 13.0, rgb(0x4fe0b8), 0.5)
  paint.oval(pen, center, 4.2, 4.2, dark)
  paint.oval(pen, center + xy(1.0, -1.4), 1.4, 1.4, "#b9ffd9")
}

fn whiskers(pen: Pen, root: Vector) {
  for droop in [0.0, 8.0, 16.0] {
    paint.line(pen, [root, root + xy(-12.0, droop * 0.3), root + xy(-24.0, droop)], 1.2, shade)
  }
}

fn weed(pen: Pen, roots: [Vector], time: F64) {
  for index, root in roots {
    sway = xy(3.0 * (time * 1.8 + F64(index)).sin(), 0.0)
    spine = [root, root + xy(-16.0, 6.0) + sway, root + xy(-24.0, 34.0) - sway]
    paint.frond(pen, spine, 5.0, if index % 2 == 0 { "#1f7a68" } else { "#37a07e" })
  }
}
