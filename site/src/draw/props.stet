// The things on the shelves. Each is drawn about the middle of its base.
import browser
import ../rules/cupboard { Cupboard }
import ../rules/measures { weight_text }
import ../rules/thing { Kind, Thing }
import ./brush {
  Pen, box, disc, fill, glow, ink, line, oval, placed, polygon, scatter, stroke, write,
}
import ./prop_layout { base_of, painted_font }
import ./room { draw_sparkle }

const potions: List<Text> = ["#6fdc8c", "#c58bff", "#ff7fa8", "#5fd0f0", "#f2d750"]
const glass = "#cfeeff38"
const glass_edge = "#dff4ffb0"

// A thing's place in the cupboard's list decides its looks, so it keeps them as it moves.
pub fn potion_of(index: Int) -> Str { potions[index.floor_mod(potions.size)] }

pub fn draw_thing(pen: Pen, game: Cupboard, index: Int, seconds: F64) {
  // Each thing has its true weight written on it, until it's smashed.
  claim before write(text: text) { text == "{Int(game.things[index].grams).with_commas()} g" }
  claim if not game.things[index].is_broken { write.calls.size == 1 }

  thing = game.things[index]
  (x, y) = base_of(thing, game)
  weight = weight_text(thing.weight())
  placed(pen, x, y, () => {
    pen.rotate(thing.body.speed_y * (scatter(index) - 0.5) / 900.0)
    match thing.kind {
      :jar if thing.is_broken => draw_spill(pen, index)
      :jar => draw_jar(pen, index, weight, seconds)
      :book => draw_books(pen, weight)
      :iron => draw_iron(pen, weight)
      :cushion => draw_cushion(pen, weight)
    }
  })
}

fn draw_jar(pen: Pen, index: Int, weight: Str, seconds: F64) {
  height = 70.0 + 24.0 * scatter(index + 7)
  roundness = 9.0 + 14.0 * scatter(index + 19)
  glow(pen, 0.0, -height / 2.0, 72.0, potion_of(index), 0.22)
  box(pen, -13.0, -height - 16.0, 26.0, 14.0, "#bd8d5a", radius: 4.0)
  box(pen, -28.0, -height, 56.0, height, glass, radius: roundness)
  stroke(pen, glass_edge, 2.0)
  box(
    pen,
    -24.0,
    13.0 - height,
    48.0,
    height - 17.0,
    "{potion_of(index)}a8",
    radius: roundness - 4.0,
  )
  box(pen, -17.0, -height - 5.0, 34.0, 7.0, "#c4dde8", radius: 3.0)
  placed(
    pen,
    2.0,
    30.0 - height + 3.0 * (seconds * 1.6 + F64(index)).sin(),
    () => draw_specimen(pen, index),
  )
  line(pen, [(-20.0, 20.0 - height), (-20.0, -36.0)], "#ffffff80", 3.5)
  box(pen, -22.0, -28.0, 44.0, 19.0, "#f7ecd0", radius: 3.0)
  write(pen, weight, 0.0, -18.0, painted_font(:jar), ink)
}

fn draw_specimen(pen: Pen, index: Int) {
  match index % 4 {
    0 => {
      disc(pen, 0.0, 0.0, 10.0, "#fffaf0")
      disc(pen, 2.0, -1.0, 5.5, "#2f7f68")
      disc(pen, 2.0, -1.0, 2.5, ink)
    }
    1 => draw_sparkle(pen, 0.0, 0.0, 15.0, "#fffbe0")
    2 => {
      box(pen, -3.0, -2.0, 6.0, 12.0, "#fff3dc", radius: 2.0)
      oval(pen, 0.0, -3.0, 11.0, 6.0, "#c8323c")
      disc(pen, -3.0, -4.0, 2.0, "#fff3dc")
    }
    else => for (x, y, radius) in [(-5.0, 4.0, 5.0), (7.0, -2.0, 3.5), (0.0, -9.0, 2.5)] {
      disc(pen, x, y, radius, "#ffffffa0")
    }
  }
}

fn draw_spill(pen: Pen, index: Int) {
  oval(pen, 0.0, 1.0, 44.0, 7.0, potion_of(index))
  line(pen, [(14.0, 4.0), (14.0, 20.0)], potion_of(index), 6.0)
  polygon(
    pen,
    [(-24.0, 0.0), (-27.0, -28.0), (-15.0, -13.0), (-6.0, -22.0), (0.0, 0.0)],
    glass_edge,
  )
  polygon(pen, [(10.0, 0.0), (27.0, -19.0), (33.0, 0.0)], glass_edge)
}

fn draw_books(pen: Pen, weight: Str) {
  box(pen, -48.0, -32.0, 96.0, 32.0, "#a5343c", radius: 5.0)
  for x in [-41.0, 37.0] { box(pen, x, -32.0, 4.0, 32.0, "#e9c87a") }
  box(pen, -38.0, -54.0, 82.0, 22.0, "#2f7f68", radius: 5.0)
  box(pen, -31.0, -49.0, 75.0, 12.0, "#f7ecd0")
  write(pen, weight, 0.0, -15.0, painted_font(:book), "#fff3d0")
}

fn draw_iron(pen: Pen, weight: Str) {
  disc(pen, 0.0, -68.0, 13.0, "transparent")
  stroke(pen, "#8992a3", 7.0)
  polygon(
    pen,
    [(-36.0, 0.0), (-36.0, -34.0), (-24.0, -60.0), (24.0, -60.0), (36.0, -34.0), (36.0, 0.0)],
    "#596173",
  )
  line(pen, [(-28.0, -37.0), (-20.0, -53.0), (4.0, -53.0)], "#a3adbf", 3.0)
  write(pen, weight, 0.0, -19.0, painted_font(:iron), "#ffffff")
}

fn draw_cushion(pen: Pen, weight: Str) {
  half = Kind.cushion.width / 2.0 - 5.0
  pen.begin_path()
  pen.move_to(-half, -30)
  pen.quadratic_curve_to(0, -52, half, -30)
  pen.quadratic_curve_to(half - 12.0, -17, half, -4)
  pen.quadratic_curve_to(0, 8, -half, -4)
  pen.quadratic_curve_to(12.0 - half, -17, -half, -30)
  fill(pen, "#8f4bb8")
  stroke(pen, "#e9c87a", 2.5)
  for x in [-half, half] {
    for y in [-30.0, -4.0] { disc(pen, x, y, 5.0, "#e9c87a") }
  }

  write(pen, weight, 0.0, -19.0, painted_font(:cushion), "#fff3d0")
}
