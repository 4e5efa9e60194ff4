import browser
import ../play/labels { Label, labels_of }
import ../rules/cupboard { Cupboard }
import ../rules/gap { Gap, narrow_gaps }
import ../rules/measures { length_text, weight_text }
import ./brush { Pen, box, ink, line, set_font, stroke, write }
import ./plates { Plate, WeightPlate, label_plates, tag_font, tag_plate, weight_plates }

const length_color = "#8fe6f5"
const weight_color = "#ffd76e"

pub fn draw_labels(pen: Pen, game: Cupboard, least_font: F64) {
  for gap in narrow_gaps(game.shelves) { draw_calipers(pen, gap) }
  labels = labels_of(game)
  placed = label_plates(labels, least_font, (text, font) => width_of(pen, text, font))
  for index, label in labels { draw_label(pen, label, placed[index]) }

  weights = weight_plates(game, placed, least_font, (text, font) => width_of(pen, text, font))
  for weight in weights { draw_weight(pen, weight) }
}

fn width_of(pen: Pen, text: Str, font: F64) -> F64 {
  set_font(pen, font)
  pen.measure_text(text).width
}

fn draw_weight(pen: Pen, weight: WeightPlate) {
  claim before write(text: text) { text == "{Int(weight.thing.grams).with_commas()} g" }
  claim write.calls.size == 1
  claim before write(size: size) { identical(size, weight.plate.font) }

  plate = weight.plate
  box(pen, plate.left(), plate.top(), plate.width, plate.height(), "#f7ecd0", radius: 5.0)
  stroke(pen, ink, 2.0)
  write(pen, weight_text(weight.thing.weight()), plate.x, plate.y + 1.0, plate.font, ink)
}

fn draw_calipers(pen: Pen, gap: Gap) {
  (left, right, y) = (gap.left + 5.0, gap.right - 5.0, gap.y + 16.0)
  line(pen, [(left, y), (right, y)], length_color, 2.5)
  line(pen, [(left + 9.0, y - 7.0), (left, y), (left + 9.0, y + 7.0)], length_color, 2.5)
  line(pen, [(right - 9.0, y - 7.0), (right, y), (right - 9.0, y + 7.0)], length_color, 2.5)
  line(pen, [(gap.middle(), y), (gap.middle(), y + 45.0)], "{length_color}70", 2.0)
}

fn draw_label(pen: Pen, label: Label, plate: Plate) {
  claim before write(text: written) {
    if label.limit is :length(true) { written == "✕ {label.text}" } else { written == label.text }
  }

  claim write.calls.size == 1
  claim before write(size: size) { identical(size, plate.font) }

  (left, top, width, height) = (plate.left(), plate.top(), plate.width, plate.height())
  match label.limit {
    :length(is_outgrown) => {
      color = if is_outgrown { "#f3a59c" } else { length_color }
      box(pen, left, top, width, height, color, radius: height / 2.0)
    }
    :weight(share) => {
      box(pen, left, top, width, height, weight_color, radius: 5.0)
      stroke(pen, ink, 2.0)
      box(pen, left, top, width * share.clamp(0.0, 1.0), height, "#ff8a5c", radius: 5.0)
    }
  }

  write(pen, label.writing(), plate.x, plate.y + 1.0, plate.font, ink)
}

// His figures follow him about, so that the player needn't look away to read them.
pub fn draw_newt_tag(pen: Pen, game: Cupboard, least_font: F64) {
  // It gives his length, and then its cube in grams, rounded up.
  spec length = game.newt.length
  spec grams = (length * length * length + 9_999) / 10_000
  claim before write(text: text) {
    if write.calls.size == 0 {
      text == length_text(length)
    } else {
      text == "{grams.with_commas()} g"
    }
  }

  claim if game.walker.body.is_standing(game.shelves) { write.calls.size == 2 }
  claim before write(size: size) { not (size < least_font) }

  if not game.walker.body.is_standing(game.shelves) { return }
  plate = tag_plate(game, least_font)
  (x, y, height, zoom) = (plate.x, plate.y + 1.0, plate.height(), plate.font / tag_font)
  box(pen, plate.left(), plate.top(), plate.width, height, "#14162bc8", radius: height / 2.0)
  write(pen, length_text(game.newt.length), x - 44.0 * zoom, y, plate.font, length_color)
  write(pen, weight_text(game.newt.weight()), x + 48.0 * zoom, y, plate.font, weight_color)
}
