import browser
import ../lessons/labels { Label, labels_of }
import ../rules/cupboard { Cupboard }
import ../rules/gap { Gap, narrow_gaps }
import ../rules/measures { length_text, weight_text }
import ../rules/space { cupboard_width }
import ./brush { Pen, box, ink, line, set_font, stroke, write }

const length_color = "#8fe6f5"
const weight_color = "#ffd76e"
const font_size = 23.0
const tag_height = 33.0

pub fn draw_labels(pen: Pen, game: Cupboard) {
  for gap in narrow_gaps(game.shelves) { draw_calipers(pen, gap) }
  for label in labels_of(game) { draw_label(pen, label) }
}

fn draw_calipers(pen: Pen, gap: Gap) {
  (left, right, y) = (gap.left + 5.0, gap.right - 5.0, gap.y + 16.0)
  line(pen, [(left, y), (right, y)], length_color, 2.5)
  line(pen, [(left + 9.0, y - 7.0), (left, y), (left + 9.0, y + 7.0)], length_color, 2.5)
  line(pen, [(right - 9.0, y - 7.0), (right, y), (right - 9.0, y + 7.0)], length_color, 2.5)
  line(pen, [(gap.middle(), y), (gap.middle(), y + 45.0)], "{length_color}70", 2.0)
}

fn draw_label(pen: Pen, label: Label) {
  claim before write(text: written) {
    if label.limit is :length(true) { written == "✕ {label.text}" } else { written == label.text }
  }

  claim write.calls.size == 1

  text = if label.limit == :length(true) { "✕ {label.text}" } else { label.text }
  set_font(pen, font_size)
  width = pen.measure_text(text).width + 22.0
  (left, top) = (label.x - width / 2.0, label.y - tag_height / 2.0)
  match label.limit {
    :length(is_outgrown) => {
      color = if is_outgrown { "#f3a59c" } else { length_color }
      box(pen, left, top, width, tag_height, color, radius: tag_height / 2.0)
    }
    :weight(share) => {
      box(pen, left, top, width, tag_height, weight_color, radius: 5.0)
      stroke(pen, ink, 2.0)
      box(pen, left, top, width * share.clamp(0.0, 1.0), tag_height, "#ff8a5c", radius: 5.0)
    }
  }

  write(pen, text, label.x, label.y + 1.0, font_size, ink)
}

// His figures follow him about, so that the player needn't look away to read them.
pub fn draw_newt_tag(pen: Pen, game: Cupboard) {
  // It gives his length, and then its cube in grams, rounded up.
  spec length = game.newt.length
  spec grams = (length * length * length + 9_999) / 10_000
  claim before write(text: text) {
    if write.calls.size == 0 {
      text == length_text(length)
    } else {
      text == "{grams.with_commas()} g"
    }
  }

  claim if game.walker.body.is_standing(game.shelves) { write.calls.size == 2 }

  body = game.walker.body
  if not body.is_standing(game.shelves) { return }
  x = body.x.clamp(104.0, cupboard_width - 104.0)
  y = max(body.y - 0.36 * F64(game.newt.length) - 28.0, -116.0)
  box(pen, x - 98.0, y - 16.0, 196.0, 32.0, "#14162bc8", radius: 16.0)
  write(pen, length_text(game.newt.length), x - 44.0, y + 1.0, 22.0, length_color)
  write(pen, weight_text(game.newt.weight()), x + 48.0, y + 1.0, 22.0, weight_color)
}
