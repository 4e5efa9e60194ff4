// The class, who watch from the floor, and the charm that one of them casts.
import browser
import math { pi, tau }
import ../rules/cupboard { Cupboard }
import ../rules/space { floor_y }
import ./brush { Pen, box, disc, fill, glow, ink, line, oval, placed, scatter }
import ./room { draw_sparkle }

type Pupil { x: F64, size: F64, skin: Text, hair: Text, robe: Text, has_wand: Bool = false }
type Reaction = watching | gasping | cheering

const caster = Pupil {
  x: -165.0,
  size: 1.0,
  skin: "#a86a45",
  hair: "#261a1c",
  robe: "#7250b5",
  has_wand: true,
}

const pupils: List<Pupil> = [
  Pupil { x: -505.0, size: 0.98, skin: "#eebc93", hair: "#33262b", robe: "#3e6fb3" },
  Pupil { x: -345.0, size: 0.84, skin: "#f8d3b5", hair: "#cf5f2a", robe: "#2f8a70" },
  caster,
  Pupil { x: 970.0, size: 0.88, skin: "#f3c9a5", hair: "#e3b84f", robe: "#b04a62" },
  Pupil { x: 1135.0, size: 1.03, skin: "#7d4c33", hair: "#1d1517", robe: "#3e6fb3" },
  Pupil { x: 1295.0, size: 0.78, skin: "#d9a071", hair: "#5a3522", robe: "#7250b5" },
]

// The wand's tip, from the caster's feet.
const wand_x = 112.0
const wand_y = -232.0

// These are SVG paths.
const robe = "M-24 -140 Q-50 -70 -54 -8 Q0 4 54 -8 Q50 -70 24 -140 Z"
const hat = "M-72 -200 Q-60 -216 -36 -219 Q-22 -275 2 -305 Q22 -312 44 -288 Q24 -292 18 -283 L38 -219 Q60 -216 72 -200 Q0 -190 -72 -200 Z"

pub fn draw_pupils(pen: Pen, game: Cupboard, seconds: F64) {
  newt = game.walker.body
  reaction: Reaction = match newt.place {
    :shelf(_) => :watching
    :air | :floor | :rim => :gasping
    :water => :cheering
  }

  for index, pupil in pupils {
    hop = if reaction == :cheering { 24.0 * (seconds * 6.0 + F64(index)).sin().abs() } else { 0.0 }
    gaze = (newt.y - floor_y + 170.0).atan2(newt.x - pupil.x)
    oval(pen, pupil.x, floor_y + 20.0, 62.0 * pupil.size, 10.0, "#00000050")
    placed(pen, pupil.x, floor_y + 16.0 - hop, () => {
      pen.scale(pupil.size, pupil.size)
      draw_robe(pen, pupil, reaction)
      draw_head(pen, pupil)
      placed(pen, 6.0 * gaze.cos(), -170.0 + 4.0 * gaze.sin(), () => draw_face(pen, reaction, gaze))
    })
  }
}

fn draw_robe(pen: Pen, pupil: Pupil, reaction: Reaction) {
  for side in [-1.0, 1.0] {
    holds_wand = pupil.has_wand and side > 0.0
    (x, y) = if reaction == :cheering or holds_wand {
      (78.0 * side, -168.0)
    } else {
      (54.0 * side, -66.0)
    }

    oval(pen, 22.0 * side, 0.0, 19.0, 8.0, ink)
    if holds_wand { line(pen, [(x, y), (wand_x, wand_y)], "#e8cf9f", 6.0) }
    line(pen, [(20.0 * side, -120.0), (x, y)], pupil.robe, 24.0)
    disc(pen, x, y, 12.5, pupil.skin)
  }

  pen.fill_style = pupil.robe
  pen.fill(Path2D(robe))
  box(pen, -30.0, -140.0, 60.0, 19.0, "#e9b84a", radius: 9.0)
  box(pen, 6.0, -130.0, 17.0, 54.0, "#d9a032", radius: 4.0)
}

fn draw_head(pen: Pen, pupil: Pupil) {
  oval(pen, 0.0, -178.0, 49.0, 38.0, pupil.hair)
  oval(pen, 0.0, -169.0, 39.0, 37.0, pupil.skin)
  pen.fill_style = pupil.robe
  pen.fill(Path2D(hat))
  line(pen, [(-33.0, -221.0), (34.0, -221.0)], "#e9b84a", 9.0)
  draw_sparkle(pen, -2.0, -255.0, 13.0, "#ffeab0")
}

fn draw_face(pen: Pen, reaction: Reaction, gaze: F64) {
  for side in [-1.0, 1.0] {
    disc(pen, 14.0 * side, -4.0, 9.0, "#fffdf2")
    disc(pen, 14.0 * side + 4.0 * gaze.cos(), -4.0 + 4.0 * gaze.sin(), 4.8, ink)
    oval(pen, 24.0 * side, 12.0, 6.5, 4.0, "#ff5a4a50")
  }

  match reaction {
    :watching => line(pen, [(-7.0, 18.0), (0.0, 20.0), (7.0, 18.0)], ink, 3.0)
    :gasping => oval(pen, 0.0, 20.0, 7.0, 9.0, ink)
    :cheering => {
      pen.begin_path()
      pen.arc(0, 13, 14, 0, pi)
      fill(pen, "#6b1f24")
    }
  }
}

pub fn draw_charm(pen: Pen, game: Cupboard, seconds: F64) {
  length = F64(game.newt.length)
  (from_x, from_y) = (caster.x + wand_x, floor_y + 16.0 + wand_y)
  (to_x, to_y) = (game.walker.body.x, game.walker.body.y - 0.15 * length)
  for strand in [-1.0, 1.0] {
    beam = List.filled_by(61, step => {
      along = F64(step) / 60.0
      sway = (pi * along).sin() * (strand * 15.0 * (along * 24.0 - seconds * 16.0).sin() - 40.0)
      (from_x + (to_x - from_x) * along + sway, from_y + (to_y - from_y) * along + sway)
    })

    line(pen, beam, "#c9ff8a28", 14.0)
    line(pen, beam, "#eaffc4b0", 3.0)
  }

  glow(pen, from_x, from_y, 70.0, "#d8ff9a", 0.9)
  glow(pen, to_x, to_y, 0.8 * length, "#d8ff9a", 0.5)
  for spark in 0..10 {
    spread = (seconds * 1.3 + scatter(spark)).floor_mod(1.0)
    (angle, radius) = (tau * F64(spark) / 10.0, length * (0.3 + 0.4 * spread))
    (x, y) = (to_x + radius * angle.cos(), to_y + 0.6 * radius * angle.sin())
    draw_sparkle(pen, x, y, 16.0 * (1.0 - spread), "#f4ffd9")
  }
}
