// Splinters, shards and spray. Each is worked out afresh from its event's age, so none has any
// state.
import browser
import math { pi }
import ../play/memory { Memory }
import ../rules/body { Body }
import ../rules/cupboard { Cupboard }
import ../rules/shelf { Shelf }
import ./boards { draw_timber, wood_of }
import ./brush { Pen, disc, ink, placed, polygon, scatter, set_font, write }
import ./props { potion_of }

const lifetime = 1.1
const gravity = 1900.0

pub fn draw_effect(pen: Pen, game: Cupboard, memory: Memory) {
  age = memory.age
  if age >= lifetime { return }
  pen.global_alpha = min(3.0 * (1.0 - age / lifetime), 1.0)
  match memory.event {
    :cracked(shelf, _) => draw_collapse(pen, game.shelves[shelf], age)
    :smashed(thing, body) => placed(pen, body.x, body.y - 20.0, () => {
      spray(pen, 14, 420.0, age, size => disc(pen, 0.0, 0.0, 6.0 * size, potion_of(thing)))
      spray(pen, 9, 560.0, age, size => draw_shard(pen, size, "#dff4ff"))
    })
    :splashed(body, weight) => placed(pen, body.x, body.y + 15.0, () => {
      pen.scale(0.55, 1)
      speed = 450.0 + 3.0 * F64(weight).cbrt()
      spray(pen, 60, speed, age, size => disc(pen, 0.0, 0.0, 9.0 * size, "#a5f3fb"))
    })
    :landed(body, _) => draw_dust(pen, body, age)
    :tipped | :cushioned | :stepped_over(_) | :turned(_) => {}
  }

  pen.global_alpha = 1
}

// Throws pieces up from the origin. Each is drawn with a size of about 1.
fn spray(pen: Pen, count: Int, top_speed: F64, age: F64, draw_piece: fn(F64)) {
  for piece in 0..count {
    angle = pi * (0.12 + 0.76 * scatter(piece))
    distance = top_speed * (0.35 + 0.65 * scatter(piece + 100)) * age
    placed(pen, distance * angle.cos(), fallen(age) - distance * angle.sin(), () => {
      pen.rotate(age * 14.0 * (scatter(piece + 200) - 0.5))
      draw_piece(0.5 + scatter(piece + 300))
    })
  }
}

fn fallen(age: F64) -> F64 { gravity * age * age / 2.0 }

fn draw_shard(pen: Pen, size: F64, color: Str) {
  polygon(pen, [(-12.0 * size, 0.0), (10.0 * size, -4.0 * size), (4.0 * size, 4.0 * size)], color)
}

// The board snaps in the middle, and its halves swing down from their ends and crumble away.
fn draw_collapse(pen: Pen, shelf: Shelf, age: F64) {
  (wood, half) = (wood_of(shelf), (shelf.right - shelf.left) / 2.0)
  for (x, direction) in [(shelf.left, 1.0), (shelf.right, -1.0)] {
    placed(pen, x, shelf.y + fallen(age) / 3.0, () => {
      pen.global_alpha = (2.0 - 4.5 * age).clamp(0.0, 1.0)
      pen.scale(direction, 1)
      pen.rotate(age * 380.0 / half)
      draw_timber(pen, wood, 0.0, half - 4.0)
    })
  }

  placed(pen, shelf.left + half, shelf.y, () => {
    spray(pen, 22, 520.0, age, size => draw_shard(pen, size, wood.top))
    draw_shout(pen, "CRACK!", age)
  })
}

fn draw_shout(pen: Pen, word: Str, age: F64) {
  (y, size) = (-50.0 - 40.0 * age, min(24.0 + 220.0 * age, 46.0))
  pen.rotate(-0.1)
  set_font(pen, size)
  pen.stroke_style = ink
  pen.line_width = 8
  pen.stroke_text(word, 0, y)
  write(pen, word, 0.0, y, size, "#fff3d0")
}

fn draw_dust(pen: Pen, body: Body, age: F64) {
  radius = 13.0 - 30.0 * age
  if radius <= 0.0 { return }
  for spread in [-1.0, -0.6, 0.6, 1.0] {
    disc(
      pen,
      body.x + spread * (45.0 + 130.0 * age),
      body.y - 6.0 - 40.0 * age,
      radius,
      "#e8d5b590",
    )
  }
}
