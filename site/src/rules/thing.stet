// The jars, books, irons and cushions that stand on the shelves.
import ./body { Body, Tank, has_lost_its_shelf }
import ./measures { Grams, Specks, specks }
import ./shelf { Shelf }

pub table Kind | width: F64 {
  jar          | 56.0
  book         | 96.0
  iron         | 72.0
  cushion      | 170.0
}

// How far back on its shelf a thing stands. The newt walks down the middle, and passes whatever is
// at the back. A far jar and a near one are a pair, with room between them for a newt who `fits`.
pub type Lane = back | middle | far(fits: Int) | near(fits: Int)

pub type Thing {
  pub readonly kind: Kind,
  pub readonly grams: Grams,
  pub readonly lane: Lane,
  pub readonly body: Body,
  pub readonly is_broken: Bool = false,
}

pub fn Thing.new(kind: Kind, grams: Grams, lane: Lane, body: Body) -> Thing {
  Thing { kind, grams, lane, body }
}

// A broken jar weighs the same as it did, since its pieces lie where it fell.
pub fn Thing.weight(self) -> Specks { specks(@grams) }

pub fn Thing.is_in_way_of(self, length: Int) -> Bool {
  if @is_broken { return false }
  match @lane {
    :back => false
    :middle => true
    :far(fits) | :near(fits) => length > fits
  }
}

pub fn Thing.shove(edit self, speed: F64) { @body.speed_x = speed }

// Moves for one tick. A jar breaks when it lands, unless that's on a cushion or in the water.
fn Thing.advance(edit self, shelves: [Shelf], tank: Tank, cushions: [Body]) {
  claim @kind == old @kind and @grams == old @grams
  claim if old @is_broken { @is_broken }
  claim if old @body.place != :air { @is_broken == old @is_broken }
  claim if has_lost_its_shelf(old @body, shelves) { @body.place == :air }
  claim not has_lost_its_shelf(@body, shelves)

  was_falling = @body.place == :air
  @body.advance(shelves, tank, 0)
  has_hit = was_falling and @body.place is :shelf(_) | :floor
  if @kind == :jar and has_hit and not is_cushioned(@body, cushions) { @is_broken = true }
}

// The cushions move first, so that a jar finds one that has come down with it.
pub fn advance_all(edit things: List<Thing>, shelves: [Shelf], tank: Tank) {
  claim things.size == old things.size
  claim every i in 0..things.size { has_advanced((old things)[i], things[i], shelves) }
  claim every i in 0..things.size {
    things[i].is_broken
      == ((old things)[i].is_broken or is_hard_landing((old things)[i], things[i], things))
  }

  for at in 0..things.size {
    invariant every i in 0..things.size {
      if i < at and (old things)[i].kind == :cushion {
        has_advanced((old things)[i], things[i], shelves)
          and things[i].is_broken == (old things)[i].is_broken
      } else {
        identical(things[i], (old things)[i])
      }
    }

    if things[at].kind == :cushion { things[at].advance(shelves, tank, []) }
  }

  spec midway = things
  cushions = cushions_among(things)
  for at in 0..things.size {
    invariant every i in 0..things.size {
      if i < at and midway[i].kind != :cushion {
        has_advanced(midway[i], things[i], shelves)
          and things[i].is_broken
            == (midway[i].is_broken or is_hard_landing(midway[i], things[i], midway))
      } else {
        identical(things[i], midway[i])
      }
    }

    if things[at].kind != :cushion { things[at].advance(shelves, tank, cushions) }
  }
}

spec fn has_advanced(before: Thing, after: Thing, shelves: [Shelf]) -> Bool {
  after.kind == before.kind
    and after.grams == before.grams
    and not has_lost_its_shelf(after.body, shelves)
    and (after.body.place == :air or not has_lost_its_shelf(before.body, shelves))
}

pub spec fn is_hard_landing(before: Thing, after: Thing, things: [Thing]) -> Bool {
  has_landed = before.body.place == :air and after.body.place is :shelf(_) | :floor
  before.kind == :jar and has_landed and not has_cushion_at(things, after.body)
}

// This is written apart from the functions below. A cushion is 170 mm across.
spec fn has_cushion_at(things: [Thing], body: Body) -> Bool {
  any thing in things {
    thing.kind == :cushion
      and thing.body.x.is_near(body.x, 85.0)
      and (thing.body.y == body.y or (thing.body.place == body.place and body.place != :air))
  }
}

pub fn cushions_among(things: [Thing]) -> List<Body> {
  claim every body: Body { is_cushioned(body, result) == has_cushion_at(things, body) }

  things.filter(thing => thing.kind == :cushion).map(thing => thing.body)
}

pub fn is_cushioned(body: Body, cushions: [Body]) -> Bool {
  reach = Kind.cushion.width / 2.0
  cushions.any(cushion => is_level_with(cushion, body) and cushion.x.is_near(body.x, reach))
}

// Two things on one tipped board count as level, though their heights differ.
fn is_level_with(one: Body, other: Body) -> Bool {
  one.y == other.y or (one.place == other.place and one.place != :air)
}

pub data Tally { whole: Int = 0, broken: Int = 0 }

pub fn tally(things: [Thing]) -> Tally {
  claim result.whole + result.broken == things.count(thing => thing.kind == :jar)
  claim result.broken == things.count(thing => thing.kind == :jar and thing.is_broken)

  var jars = Tally {}
  for thing in things {
    if thing.kind != :jar { continue }
    if thing.is_broken { jars.broken += 1 } else { jars.whole += 1 }
  }

  jars
}
