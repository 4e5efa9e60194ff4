import browser
import ../rules/measures { specks, weight_text }
import ../rules/shelf { Pivot, Shelf }
import ./brush { Pen, box, disc, ink, line, placed, polygon, write }

// A board is seen from a little above, so its top shows on both sides of the line that he walks.
const back_edge = -11.0
const front_edge = 6.0

pub table Wood | top: Str  | front: Str | thickness: F64 {
  oak          | "#a16b42" | "#7a482b"  | 23.0
  pine         | "#f6e0ae" | "#dcb877"  | 13.0
  painted      | "#7fb8d8" | "#41799f"  | 20.0
}

pub fn wood_of(shelf: Shelf) -> Wood {
  if shelf.pivot is not none { return :painted }
  if shelf.is_pale() { :pine } else { :oak }
}

// `strain` is the share of its strength that's in use.
pub fn draw_shelf(pen: Pen, shelf: Shelf, strain: F64, seconds: F64) {
  // A board's edge gives its true strength. One that's weaker than oak has a label for that.
  claim before write(text: text) { text == "{Int(shelf.strength).with_commas()} g" }
  claim if not shelf.is_broken and shelf.strength >= 5000 { write.calls.size == 1 }

  if shelf.pivot is some(pivot) {
    if not shelf.is_broken { draw_seesaw(pen, shelf, pivot, strain) }
    return
  }

  for x in [shelf.left + 9.0, shelf.right - 9.0] { draw_bracket(pen, x, shelf.y) }
  if shelf.is_broken {
    draw_stumps(pen, shelf)
  } else {
    tremble = max(strain - 0.8, 0.0) * 7.0 * (seconds * 55.0).sin()
    placed(pen, 0.0, shelf.y + tremble, () => draw_board(pen, shelf, strain))
  }
}

fn draw_bracket(pen: Pen, x: F64, y: F64) {
  box(pen, x - 6.0, y + 12.0, 12.0, 42.0, "#5a5460", radius: 6.0)
  disc(pen, x, y + 46.0, 2.5, "#b9b3c0")
}

fn draw_board(pen: Pen, shelf: Shelf, strain: F64) {
  (wood, width) = (wood_of(shelf), shelf.right - shelf.left)
  box(pen, shelf.left, front_edge, width, wood.thickness + 13.0, "#00000038")
  draw_timber(pen, wood, shelf.left, width)
  if wood != :pine {
    marking = weight_text(specks(shelf.strength))
    write(
      pen,
      marking,
      shelf.left + width / 2.0,
      front_edge + wood.thickness / 2.0 + 1.0,
      17.0,
      "#ffe9c4c0",
    )
  }

  if strain > 0.6 {
    for share in [0.12, 0.5, 0.86] { draw_crack(pen, shelf.left + width * share, strain) }
  }
}

pub fn draw_timber(pen: Pen, wood: Wood, left: F64, width: F64) {
  box(pen, left, back_edge, width, front_edge - back_edge + 2.0, wood.top, radius: 2.0)
  box(pen, left, front_edge, width, wood.thickness, wood.front, radius: 2.0)
  box(pen, left + width * 0.05, front_edge + 5.0, width * 0.14, 1.5, "#00000026")
  box(pen, left + width * 0.8, front_edge + 9.0, width * 0.15, 1.5, "#00000026")
}

fn draw_crack(pen: Pen, x: F64, strain: F64) {
  path = [(x, 18.0), (x + 5.0, 11.0), (x - 3.0, 5.0), (x + 5.0, -2.0), (x, -10.0)]
  shown = ((strain - 0.4) * 10.0).to_int_clamped(2, 5)
  line(pen, path[..shown], ink, 2.0)
}

fn draw_stumps(pen: Pen, shelf: Shelf) {
  outline = [
    (0.0, -11.0), (13.0, -11.0), (6.0, -3.0), (18.0, 4.0), (7.0, 10.0), (12.0, 19.0), (0.0, 19.0),
  ]
  for (x, direction) in [(shelf.left, 1.0), (shelf.right, -1.0)] {
    placed(pen, x, shelf.y, () => {
      pen.scale(direction, 1)
      polygon(pen, outline, wood_of(shelf).front)
    })
  }
}

fn draw_seesaw(pen: Pen, shelf: Shelf, pivot: Pivot, strain: F64) {
  angle = shelf.tilt * pivot.dips.sign
  short_arm = (if pivot.dips == :left { shelf.right - 20.0 } else { shelf.left + 20.0 }) - pivot.x
  placed(pen, pivot.x, shelf.y, () => {
    polygon(pen, [(0.0, 8.0), (26.0, 60.0), (-26.0, 60.0)], "#a87a2e")
    draw_counterweight(pen, short_arm * angle.cos(), short_arm * angle.sin())
    pen.rotate(angle)
    placed(pen, -pivot.x, 0.0, () => draw_board(pen, shelf, strain))
    disc(pen, 0.0, 33.0, 8.0, "#f1c863")
  })
}

fn draw_counterweight(pen: Pen, x: F64, y: F64) {
  line(pen, [(x, y + 10.0), (x, y + 50.0)], "#c9b48a", 2.5)
  disc(pen, x, y + 58.0, 14.0, "#d9a842")
  disc(pen, x - 4.0, y + 53.0, 4.0, "#ffeab0")
}
