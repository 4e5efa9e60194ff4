// The whole game. Its fields are read-only outside this file, so it changes only by `tick` and
// `rewind`, and the claims there cover every game that can be played.
import ./body { Body, Tank, has_lost_its_shelf }
import ./measures { Specks, specks }
import ./newt { Newt }
import ./shelf { Shelf }
import ./thing { Tally, Thing, advance_all, is_hard_landing, tally }
import ./walker { Walker }

pub type Ending = splash | wedged | missed

pub type Cupboard {
  pub readonly newt: Newt,
  pub readonly walker: Walker,
  pub readonly shelves: List<Shelf>,
  pub readonly things: List<Thing>,
  pub readonly tank: Tank,
  pub readonly ticks: Int = 0,
}

pub fn Cupboard.new(walker: Walker, shelves: [Shelf], things: [Thing], tank: Tank) -> Cupboard {
  Cupboard { newt: Newt(), walker, shelves, things, tank }
}

pub fn Cupboard.tick(edit self, is_charmed: Bool) {
  // The newt never shrinks, and only the charm makes him grow.
  claim @newt.length >= old @newt.length
  claim if not is_charmed { @newt.length == old @newt.length }

  // A fresh charm always works, while he's in the cupboard and has room to grow.
  claim if is_charmed
      and not (old @newt).is_growing()
      and old @walker.body.place is :shelf(_) | :air {
    @newt.length == min(old @newt.length + 1, 400)
  }

  // Once he's home, holding on too long can't spoil it.
  claim if old @walker.body.place == :water {
    @walker.body.place == :water and @newt.length == old @newt.length
  }

  // He gets into the tank only if he fits, and is wedged on its rim only if he doesn't.
  claim if @walker.body.place != old @walker.body.place and @walker.body.place is :water | :rim {
    (@walker.body.place == :water) == (@newt.length <= @tank.fits())
  }

  // A shelf breaks when its load exceeds its marked strength, and at no other time.
  claim @shelves.size == old @shelves.size
  claim every i in 0..@shelves.size { @shelves[i].strength == (old @shelves)[i].strength }
  claim every i in 0..@shelves.size {
    @shelves[i].is_broken == ((old @shelves)[i].is_broken or is_overloaded(old self, i))
  }

  // He isn't left standing on thin air when his shelf breaks.
  claim every i in 0..@shelves.size {
    if @shelves[i].is_broken and (old @walker.body).is_on(i) { @walker.body.place == :air }
  }

  // Nor is anything else: all that was on it falls.
  claim every i in 0..@things.size {
    if has_lost_its_shelf((old @things)[i].body, @shelves) { @things[i].body.place == :air }
  }

  // Whatever is on a shelf, even if it has just landed, is on one that's there to bear its weight.
  claim not has_lost_its_shelf(@walker.body, @shelves)
  claim every thing in @things { not has_lost_its_shelf(thing.body, @shelves) }

  // No jar appears, vanishes or mends, and none breaks without a fall.
  claim @things.size == old @things.size
  claim every i in 0..@things.size { may_become((old @things)[i], @things[i]) }

  // A jar breaks when it lands on a shelf or the floor with no cushion there, and only then.
  claim every i in 0..@things.size {
    @things[i].is_broken
      == ((old @things)[i].is_broken or is_hard_landing((old @things)[i], @things[i], @things))
  }

  // A player never sees a jar smash on a cushion, however the two came to be there.
  claim every i in 0..@things.size {
    if @things[i].is_broken and not (old @things)[i].is_broken {
      every other in @things { not is_cushion_under(other, @things[i].body) }
    }
  }

  @strain_shelves()
  @newt.grow(is_charmed and not @walker.body.has_left_cupboard())
  @walker.advance(@newt, edit @things, @shelves, @tank)
  advance_all(edit @things, @shelves, @tank)
  @ticks += 1
}

spec fn is_overloaded(game: Cupboard, shelf: Int) -> Bool {
  total_load(game, shelf) > game.shelves[shelf].strength * 10_000
}

// This is written from the brief, apart from `load_on`, so that one slip can't change both.
pub spec fn total_load(game: Cupboard, shelf: Int) -> Int {
  length = if game.walker.body.place == :shelf(shelf) { Int(game.newt.length) } else { 0 }
  of_things = game.things.sum(thing => if thing.body.place == :shelf(shelf) {
    Int(thing.grams) * 10_000
  } else {
    0
  })

  length * length * length + of_things
}

spec fn may_become(before: Thing, after: Thing) -> Bool {
  is_same = after.kind == before.kind and after.grams == before.grams
  has_just_broken = after.is_broken and before.body.place == :air
  is_same and (after.is_broken == before.is_broken or has_just_broken)
}

spec fn is_cushion_under(thing: Thing, jar: Body) -> Bool {
  thing.kind == :cushion and thing.body.place == jar.place and thing.body.x.is_near(jar.x, 85.0)
}

// Puts everything back as it was in an earlier state of this game, except that he never shrinks.
pub fn Cupboard.rewind(edit self, earlier: Cupboard) {
  claim @newt.length == old @newt.length and not @newt.is_growing()
  claim is_as_it_was(self, earlier)

  self = Cupboard { ..earlier, newt: Newt(length: @newt.length) }
}

pub spec fn is_as_it_was(game: Cupboard, earlier: Cupboard) -> Bool {
  identical(game, Cupboard { ..earlier, newt: game.newt })
}

// The two have the same tank, boards of the same strengths, and the same things.
pub spec fn is_same_cupboard(game: Cupboard, start: Cupboard) -> Bool {
  identical(game.tank, start.tank)
    and game.shelves.size == start.shelves.size
    and game.things.size == start.things.size
    and (every i in 0..game.shelves.size { game.shelves[i].strength == start.shelves[i].strength })
    and every i in 0..game.things.size {
      game.things[i].kind == start.things[i].kind and game.things[i].grams == start.things[i].grams
    }
}

fn Cupboard.strain_shelves(edit self) {
  for index in 0..@shelves.size {
    (load, leverage) = (@load_on(index), @leverage_on(index))
    @shelves[index].bear(load, leverage)
  }
}

// The weight of all that's on a shelf, whether it began there or fell there.
pub fn Cupboard.load_on(self, shelf: Int) -> Specks {
  claim result == total_load(self, shelf)

  of_newt = if @walker.body.is_on(shelf) { @newt.weight() } else { 0 }
  of_newt + @things.sum(thing => if thing.body.is_on(shelf) { thing.weight() } else { 0 })
}

// The share of a shelf's strength that's in use.
pub fn Cupboard.strain_on(self, shelf: Int) -> F64 {
  F64(@load_on(shelf)) / F64(specks(@shelves[shelf].strength))
}

pub fn Cupboard.leverage_on(self, shelf: Int) -> F64 {
  weight = if @walker.body.is_on(shelf) { @newt.weight() } else { 0 }
  @shelves[shelf].leverage_of(weight, @walker.body.x) + @leverage_of_things(shelf)
}

pub fn Cupboard.leverage_of_things(self, shelf: Int) -> F64 {
  var total = 0.0
  for thing in @things {
    if thing.body.is_on(shelf) {
      total += @shelves[shelf].leverage_of(thing.weight(), thing.body.x)
    }
  }

  total
}

pub fn Cupboard.jars(self) -> Tally {
  claim result.whole == @things.count(thing => thing.kind == :jar and not thing.is_broken)
  claim result.broken == @things.count(thing => thing.kind == :jar and thing.is_broken)

  tally(@things)
}

// He never shrinks, so once this is true he can't splash, even by going back.
pub fn Cupboard.has_outgrown_tank(self) -> Bool { @newt.length > @tank.fits() }

// A game isn't over until all that he knocked loose has come to rest, so that no jar is counted as
// whole on its way down.
pub fn Cupboard.ending(self) -> Ending? {
  spec is_down = @walker.body.place is :water | :rim | :floor
  claim (result is not none) == (is_down and every thing in @things { is_settled(self, thing) })
  claim if result == :splash { @walker.body.place == :water }
  claim if result == :wedged { @walker.body.place == :rim }
  claim if result == :missed { @walker.body.place == :floor }

  ending: Ending = match @walker.body.place {
    :water => :splash
    :rim => :wedged
    :floor => :missed
    :shelf(_) | :air => return none
  }

  if @are_things_at_rest() { ending } else { none }
}

pub fn Cupboard.are_things_at_rest(self) -> Bool {
  claim result == every thing in @things { is_settled(self, thing) }

  @things.all(thing => @is_at_rest(thing))
}

// This is written apart from `is_at_rest` and `Shelf.would_hold`, which it checks.
pub spec fn is_settled(game: Cupboard, thing: Thing) -> Bool {
  match thing.body.place {
    :air => false
    :floor | :rim | :water => true
    :shelf(i) => not (has_lost_its_shelf(thing.body, game.shelves) or is_overloaded(game, i))
      and not (game.shelves[i].is_tipped() or is_overbalanced(game, i))
  }
}

spec fn is_overbalanced(game: Cupboard, shelf: Int) -> Bool {
  game.shelves[shelf].pivot is some(pivot) and game.leverage_on(shelf) > F64(pivot.balances)
}

fn Cupboard.is_at_rest(self, thing: Thing) -> Bool {
  :shelf(index) = thing.body.place else return thing.body.has_left_cupboard()
  @shelves[index].would_hold(@load_on(index), @leverage_on(index))
}
