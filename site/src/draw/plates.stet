// The plates that the labels, his tag and the things' weights are written on. They make room for
// one another, and in a small picture they're enlarged, so that they can be read.
import ../play/labels { Label }
import ../rules/cupboard { Cupboard }
import ../rules/measures { weight_text }
import ../rules/space { cupboard_width }
import ../rules/thing { Thing }
import ./camera
import ./prop_layout { base_of, painted_font }

// These are the usual sizes. Like all of them here, they're in the room's millimeters.
const label_font = 23.0
pub const tag_font = 22.0

// A plate that's moved keeps this far from another, and from the edge of the view.
const clearance = 5.0
const margin = 3.0

// x and y are its middle.
pub data Plate { x: F64, y: F64, width: F64, font: F64 }

pub fn Plate.height(self) -> F64 { @font + 10.0 }
pub fn Plate.left(self) -> F64 { @x - @width / 2.0 }
pub fn Plate.top(self) -> F64 { @y - @height() / 2.0 }

// His tag is enlarged upward, so that it doesn't hide him.
pub fn tag_plate(game: Cupboard, least_font: F64) -> Plate {
  (body, font) = (game.walker.body, max(tag_font, least_font))
  x = body.x.clamp(104.0, cupboard_width - 104.0)
  y = max(body.y - 0.36 * F64(game.newt.length) - 28.0, -116.0) - (font - tag_font) / 2.0
  Plate { x, y, width: 196.0 * font / tag_font, font }.kept_in_view()
}

// There's a plate for each label. They're enlarged downward, so that they don't hide their boards.
// `measure` gives the width of some writing in a font.
pub fn label_plates(labels: [Label], least_font: F64, measure: fn(Str, F64) -> F64) -> List<Plate> {
  claim result.size == labels.size
  claim every later in 0..result.size {
    every earlier in 0..later { not result[later].covers(result[earlier]) }
  }

  font = max(label_font, least_font)
  var wanted = List<Plate>()
  for label in labels {
    writing = measure(label.writing(), font)
    added_width = writing * (1.0 - label_font / font)
    x = label.x + (label.spreads?.sign else 0.0) * added_width / 2.0
    y = label.y + (font - label_font) / 2.0
    plate = Plate { x, y, width: writing + 22.0, font }

    // Only enlarging a label is a reason to pull it into view. At its usual size it has to stay
    // where it hangs unless it meets another, even if that's partly beyond the view's edge.
    wanted.push(if font == label_font { plate } else { plate.kept_in_view() })
  }

  make_room(wanted)
}

// Where two plates meet, the later one moves. It mustn't push out one that met nothing but itself.
fn make_room(wanted: [Plate]) -> List<Plate> {
  alone = wanted.filter(plate => wanted.count(other => plate.covers(other)) == 1)
  var plates = List<Plate>()
  for plate in wanted {
    if plates.any(other => plate.covers(other)) {
      plates.push(plate.kept_in_view().clear_of(copy plates + copy alone))
    } else {
      plates.push(plate)
    }
  }

  plates
}

pub data WeightPlate { thing: Thing, plate: Plate }

// There's a plate for each thing that he could bump into, other than a pair, if its painted weight
// is too small. It sits low on the thing, between his tag and the board's label, and keeps clear of
// the plates that are `placed` already.
pub fn weight_plates(
  game: Cupboard,
  placed: [Plate],
  least_font: F64,
  measure: fn(Str, F64) -> F64,
) -> List<WeightPlate> {
  claim every thing in game.things {
    if thing.lane == :middle and not thing.is_broken and thing.body.place is :shelf(_) {
      painted_font(thing.kind) >= least_font or any it in result { identical(it.thing, thing) }
    }
  }

  var weights = List<WeightPlate>(), taken: List<Plate> = copy placed
  for thing in game.things {
    could_bump =
      thing.lane == :middle and not thing.is_broken and not thing.body.has_left_cupboard()
    if not could_bump or painted_font(thing.kind) >= least_font { continue }

    (x, y) = base_of(thing, game)
    width = measure(weight_text(thing.weight()), least_font) + 12.0
    plate = Plate { x, y: y - 18.0, width, font: least_font }.kept_in_view().clear_of(taken)
    taken.push(plate)
    weights.push(WeightPlate { thing, plate })
  }

  weights
}

// In a tiny window a plate can be wider than the view, which `clamp` wouldn't allow.
fn Plate.kept_in_view(self) -> Plate {
  (across, down) = (@width / 2.0 + margin, @height() / 2.0 + margin)
  x = min(max(@x, camera.left + across), camera.right - across)
  y = min(max(@y, camera.top + down), camera.bottom - down)
  Plate { ..self, x, y }
}

// Makes the shortest move to one side or down that clears the others.
fn Plate.clear_of(self, others: [Plate]) -> Plate {
  claim every other in others { not result.covers(other) }

  var places: List<Plate> = [self]
  for other in others {
    (across, down) = @spacing_from(other)
    places.push(Plate { ..self, x: other.x - across - clearance })
    places.push(Plate { ..self, x: other.x + across + clearance })
    places.push(Plate { ..self, y: other.y + down + clearance })
  }

  places.retain(it => it == it.kept_in_view() and not others.any(other => it.covers(other)))
  var moved = places.min_by(it => (it.x - @x).abs() + (it.y - @y).abs()) else self

  // If the view has no room for that, it goes down out of it, and leaves the others to be read.
  while others.any(other => moved.covers(other)) { moved.y += @height() }
  moved
}

pub fn Plate.covers(self, other: Plate) -> Bool {
  (across, down) = @spacing_from(other)
  (@x - other.x).abs() < across and (@y - other.y).abs() < down
}

// How far apart their middles are when they touch side by side, and one above the other.
fn Plate.spacing_from(self, other: Plate) -> (F64, F64) {
  ((@width + other.width) / 2.0, (@height() + other.height()) / 2.0)
}
