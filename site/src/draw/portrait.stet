// The newt himself. He's drawn facing right and 100 long, about the point between his feet.
import browser
import ./brush { Pen, disc, fill, ink, line, oval, stroke }

const skin = "#ff8a2b"
const shaded_skin = "#d85f1c"
const outline = "#7d2c10"

// These are SVG paths.
const belly = "M-20 -9 C-6 -3 10 -3 20 -8 C30 -6 40 -7 43 -11 C25 -14 0 -13 -20 -9 Z"
const crest = "M18 -22 Q14 -34 8 -27 Q3 -36 -3 -27 Q-10 -34 -14 -24 Q-22 -28 -24 -18 Z"

pub type Mood = content | startled | straining | offended

// `stride` is how far through a step he is, in radians.
pub fn draw_portrait(pen: Pen, stride: F64, mood: Mood, seconds: F64) {
  draw_leg(pen, -9.0, stride + 3.1, shaded_skin)
  draw_leg(pen, 19.0, stride, shaded_skin)
  pen.fill_style = "#e2452b"
  pen.fill(Path2D(crest))
  draw_trunk(pen, 5.0 * (seconds * 5.0).sin())
  draw_leg(pen, -13.0, stride, skin)
  draw_leg(pen, 15.0, stride + 3.1, skin)
  draw_eye(pen, mood, seconds)
  draw_mouth(pen, mood)
}

fn draw_trunk(pen: Pen, wag: F64) {
  pen.begin_path()
  pen.move_to(45, -15)
  pen.bezier_curve_to(45, -24, 38, -28, 30, -27)
  pen.quadratic_curve_to(24, -26, 19, -23)
  pen.bezier_curve_to(10, -28, -8, -28, -18, -21)
  pen.bezier_curve_to(-30, -14, -44, -13.0 + wag / 2.0, -55, -24.0 + wag)
  pen.bezier_curve_to(-51, -6.0 + wag / 2.0, -32, -5, -18, -7)
  pen.bezier_curve_to(-6, -3, 10, -3, 20, -7)
  pen.bezier_curve_to(30, -6, 45, -7, 45, -15)
  stroke(pen, outline, 2.6)
  fill(pen, skin)
  pen.fill_style = "#ffd86b"
  pen.fill(Path2D(belly))
  for (x, y, radius) in [
    (10.0, -20.0, 2.6), (1.0, -21.0, 3.0), (-9.0, -19.0, 2.6), (-24.0, -13.0, 2.0),
    (-35.0, -12.0, 1.5),
  ] {
    disc(pen, x, y, radius, "#b8321c")
  }
}

fn draw_leg(pen: Pen, hip: F64, stride: F64, color: Str) {
  (foot_x, foot_y) = (hip - 5.5 * stride.cos(), -1.5 - max(3.5 * stride.sin(), 0.0))
  knee = ((hip + foot_x) / 2.0 - 3.0, foot_y - 4.5)
  line(pen, [knee, (foot_x, foot_y), (foot_x + 3.0, foot_y)], outline, 6.2)
  line(pen, [(hip, -12.0), knee, (foot_x, foot_y), (foot_x + 3.0, foot_y)], color, 4.4)
  for (x, y) in [(5.5, -1.4), (6.0, 1.0), (2.5, 2.0)] {
    disc(pen, foot_x + x, foot_y + y, 1.4, color)
  }
}

fn draw_eye(pen: Pen, mood: Mood, seconds: F64) {
  disc(pen, 32.0, -27.0, 7.4, skin)
  stroke(pen, outline, 1.2)
  is_blinking = mood == :content and seconds.floor_mod(3.3) > 3.15
  if mood == :offended {
    oval(pen, 32.3, -25.6, 5.6, 2.8, "#fffdf2")
    disc(pen, 30.5, -25.8, 2.4, ink)
    line(pen, [(26.0, -29.0), (38.5, -27.2)], ink, 1.8)
  } else if mood == :straining or is_blinking {
    line(pen, [(28.0, -28.0), (32.0, -26.0), (36.5, -27.0)], ink, 1.6)
  } else {
    disc(pen, 32.3, -27.2, 6.0, "#fffdf2")
    disc(pen, 33.6, -27.2, if mood == :startled { 2.2 } else { 3.9 }, ink)
    disc(pen, 34.6, -28.8, 1.2, "#ffffff")
  }
}

fn draw_mouth(pen: Pen, mood: Mood) {
  oval(pen, 26.0, -16.0, 3.4, 2.3, "#ff5a4a90")
  match mood {
    :content =>
      line(pen, [(31.0, -15.5), (34.0, -13.2), (38.0, -12.5), (44.0, -14.0)], outline, 1.3)
    :startled => oval(pen, 39.5, -14.0, 2.6, 3.2, outline)
    :straining | :offended =>
      line(pen, [(33.0, -13.0), (37.0, -14.5), (40.0, -13.0), (44.0, -14.0)], outline, 1.3)
  }
}
