// Where a thing is drawn, and how large its weight is painted. Its plate goes by these too.
import ../rules/cupboard { Cupboard }
import ../rules/thing { Kind, Thing, cushions_among, is_cushioned }

pub table painted_font(kind: Kind) -> F64 {
  :jar              => 15.0
  :iron             => 19.0
  :book or :cushion => 21.0
}

// The rules treat a thing as a point on a line. The picture gives it depth, keeps it inside the
// tank's glass, and sits a whole jar on top of a cushion.
pub fn base_of(thing: Thing, game: Cupboard) -> (F64, F64) {
  // Only a whole jar is ever drawn higher than the back of its board.
  claim if result.1 < thing.body.y - 10.0 { thing.kind == :jar and not thing.is_broken }

  (x, y, half) = (thing.body.x, thing.body.y, thing.kind.width / 2.0)
  if thing.body.place == :water {
    return (x.clamp(game.tank.left + half, game.tank.right - half), y)
  }

  is_whole_jar = thing.kind == :jar and not thing.is_broken
  if is_whole_jar and is_cushioned(thing.body, cushions_among(game.things)) { return (x, y - 30.0) }

  match thing.lane {
    :back => (x, y - 6.0)
    :middle => (x, y + 1.0)
    :far(_) => (x + 27.0, y - 10.0)
    :near(_) => (x - 23.0, y + 6.0)
  }
}
