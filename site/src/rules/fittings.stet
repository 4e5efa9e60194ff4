// Short ways to lay out a cupboard. Row 0 is its top, and the rows inside it are 1 to 4.
import ./body { Body, Tank }
import ./cupboard { Cupboard }
import ./gap { footing }
import ./measures { Grams }
import ./shelf { Pivot, Shelf, oak_strength }
import ./space { Side, row_height }
import ./thing { Kind, Lane, Thing }
import ./walker { Walker }

pub const jar_grams: Grams = 100
const jar_spacing = 68.0

pub type Fittings { shelves: List<Shelf> = [], things: List<Thing> = [] }

pub fn Fittings.new() -> Fittings { Fittings {} }

pub fn Fittings.oak(edit self, row: Int, left: F64, right: F64) {
  @plank(row, left, right, oak_strength)
}

pub fn Fittings.plank(edit self, row: Int, left: F64, right: F64, strength: Grams) {
  @shelves.push(Shelf(left, right, height_of(row), strength))
}

pub fn Fittings.seesaw(edit self, row: Int, left: F64, right: F64, pivot: Pivot) {
  @shelves.push(Shelf(left, right, height_of(row), oak_strength, pivot: pivot))
}

pub fn Fittings.jars(edit self, row: Int, places: [F64]) {
  for x in places { @put(:jar, row, x, jar_grams, lane: :back) }
}

// An oak shelf that's filled with jars.
pub fn Fittings.jar_shelf(edit self, row: Int, left: F64, right: F64) {
  @oak(row, left, right)
  count = ((right - left) / jar_spacing).floor().to_int_clamped(0, 20)
  first = (left + right - F64(count - 1) * jar_spacing) / 2.0
  @jars(row, List.filled_by(count, i => first + F64(i) * jar_spacing))
}

pub fn Fittings.jar_pair(edit self, row: Int, x: F64, fits: Int) {
  @put(:jar, row, x, jar_grams, lane: :far(fits))
  @put(:jar, row, x, jar_grams, lane: :near(fits))
}

pub fn Fittings.put(edit self, kind: Kind, row: Int, x: F64, grams: Grams, lane: Lane = :middle) {
  @things.push(Thing(kind, grams, lane, @standing_at(row, x)))
}

pub fn Fittings.finish(self, newt_x: F64, facing: Side, tank: Tank) -> Cupboard {
  Cupboard(Walker { body: @standing_at(0, newt_x), facing }, @shelves, @things, tank)
}

fn Fittings.standing_at(self, row: Int, x: F64) -> Body {
  y = height_of(row)
  shelf = footing(@shelves, x, y, 0) else panic("there's no shelf to stand this on")
  Body { x, y, place: :shelf(shelf) }
}

fn height_of(row: Int) -> F64 { F64(row) * row_height }
