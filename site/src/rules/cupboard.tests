import ./fittings { Fittings }
import ./shelf { Pivot }
import ./measures { Length }
import ./space { Side }
import ./thing { Kind, Lane }
import ./walker { Gait }

const far_tank = Tank { left: 500.0, right: 800.0 }

// Plays for some seconds, with the charm held for as long as he's shorter than `length`.
fn play(edit game: Cupboard, seconds: Int, length: Int = 0) {
  for _ in 0..seconds * 120 { game.tick(game.newt.length < length) }
}

test "a shelf carries the newt and its jars together" {
  var room = Fittings()
  room.plank(0, 0.0, 800.0, 1000)
  room.jars(0, [100.0, 700.0])
  var game = room.finish(300.0, :right, far_tank)
  play(edit game, 10, length: 200)
  expect game.load_on(0) == 10_000_000 and not game.shelves[0].is_broken
  play(edit game, 3, length: 201)
  expect game.shelves[0].is_broken and game.load_on(0) == 0
  expect game.jars() == Tally { whole: 1, broken: 1 }
}

test "what falls adds its weight to the shelf below, even in pieces" {
  var room = Fittings()
  room.plank(0, 0.0, 800.0, 500)
  room.oak(1, 0.0, 800.0)
  room.jars(0, [100.0])
  room.put(:book, 0, 700.0, 300)
  room.jars(1, [400.0])
  var game = room.finish(300.0, :right, far_tank)
  expect game.load_on(1) == 1_000_000
  play(edit game, 2, length: 110)
  expect game.load_on(1) == 1_000_000 + 1_000_000 + 3_000_000 + 1_331_000
}

test "a cushion saves a falling jar, and a book, an iron or another jar doesn't" {
  kind = each(Kind.cushion, :book, :iron, :jar)
  var room = Fittings()
  room.plank(0, 0.0, 800.0, 150)
  room.jars(0, [100.0])
  room.oak(1, 0.0, 300.0)
  room.put(kind, 1, 100.0, 200)
  var game = room.finish(600.0, :right, far_tank)
  play(edit game, 2)
  expect game.things[0].body.is_on(1)
  expect game.things.map(thing => thing.is_broken) == [kind != :cushion, false]
}

test "a cushion saves a jar that rides down on it" {
  var room = Fittings()
  room.plank(0, 0.0, 800.0, 150)
  room.jars(0, [100.0])
  room.put(:cushion, 0, 100.0, 200)
  var game = room.finish(600.0, :right, far_tank)
  play(edit game, 2)
  expect game.things[0].body.place == :floor and game.jars() == Tally { whole: 1 }
}

test "a cushion that's sliding down a board saves a jar that lands on it" {
  var room = Fittings()
  room.plank(0, 0.0, 800.0, 150)
  room.jars(0, [270.0])
  room.seesaw(1, 0.0, 450.0, Pivot { x: 100.0, dips: :right, balances: 1 })
  room.put(:cushion, 1, 200.0, 200)
  var game = room.finish(600.0, :right, far_tank)
  while not game.things[0].body.is_on(1) { game.tick(false) }
  expect game.things[1].body.x.is_near(270.0, 20.0) and game.jars() == Tally { whole: 1 }
}

test "he pushes a thing only once he outweighs it, and never through the wall" {
  var room = Fittings()
  room.oak(0, 0.0, 800.0)
  room.put(:iron, 0, 600.0, 800)
  var game = room.finish(100.0, :right, far_tank)
  play(edit game, 20, length: 200)
  expect game.things[0].body.x == 600.0 and game.walker.body.x < 600.0
  play(edit game, 30, length: 201)
  expect game.things[0].body.x.is_near(764.0, 1.0)
}

test "things that touch have to be pushed together" {
  var room = Fittings()
  room.oak(0, 0.0, 800.0)
  room.put(:iron, 0, 600.0, 60)
  room.put(:iron, 0, 300.0, 60)
  var game = room.finish(100.0, :right, far_tank)
  play(edit game, 20)
  expect game.things[0].body.x == 600.0 and game.things[1].body.x.is_near(528.0, 1.0)
  play(edit game, 20, length: 110)
  expect game.things[0].body.x.is_near(764.0, 1.0)
}

test "he slips between two jars if he fits, and otherwise shoves them off" {
  (length, broken) = each((130, 0), (131, 2))
  var room = Fittings()
  room.oak(0, 0.0, 450.0)
  room.jar_pair(0, 400.0, 130)
  var game = room.finish(60.0, :right, Tank { left: 0.0, right: 300.0 })
  play(edit game, 10, length: length)
  expect game.ending() == :missed
  expect game.jars() == Tally { whole: 2 - broken, broken }
}

test "he shoves a pair of jars that he outgrows before its middle, and leaves it after" {
  (outgrown_at, broken) = each((398.0, 2), (400.0, 0))
  var room = Fittings()
  room.oak(0, 0.0, 450.0)
  room.jar_pair(0, 400.0, 130)
  var game = room.finish(60.0, :right, Tank { left: 0.0, right: 300.0 })
  while game.walker.body.x < outgrown_at { game.tick(game.newt.length < 130) }
  play(edit game, 10, length: 131)
  expect game.ending() == :missed
  expect game.jars() == Tally { whole: 2 - broken, broken }
}

test "a game doesn't end while a jar is still falling" {
  var room = Fittings()
  room.plank(0, 0.0, 800.0, 150)
  room.jars(0, [100.0])
  var game = room.finish(600.0, :right, far_tank)
  while game.walker.body.place != :water { game.tick(false) }
  expect game.ending() is none and game.jars() == Tally { whole: 1 }
  play(edit game, 1, length: 400)
  expect game.ending() == :splash and game.jars() == Tally { broken: 1 }
  expect game.newt.length == 100
}

test "a game doesn't end while a jar stands on a shelf that's about to break or tip" {
  will_tip = each(false, true)
  var room = Fittings()
  room.plank(0, 0.0, 800.0, 550)
  room.put(:iron, 0, 300.0, 500)

  // This holds the iron up for a moment, so that he's home before it reaches the jar's shelf.
  room.plank(2, 0.0, 400.0, 400)
  if will_tip {
    room.seesaw(4, 0.0, 350.0, Pivot { x: 100.0, dips: :right, balances: 300 })
  } else {
    room.plank(4, 0.0, 350.0, 599)
  }

  room.jars(4, [100.0])
  var game = room.finish(600.0, :right, far_tank)
  while not game.things[0].body.is_on(2) { game.tick(false) }
  expect game.walker.body.place == :water and game.shelves[2].is_level()
  expect game.ending() is none and game.jars() == Tally { whole: 1 }
  while game.ending() is none { game.tick(false) }
  expect game.shelves[2].is_tipped() == will_tip and game.shelves[2].is_broken != will_tip
  expect game.ending() == :splash and game.jars() == Tally { broken: 1 }
}

test "a light newt walks over a seesaw, and a heavy one rides it down" {
  var room = Fittings()
  room.oak(0, 0.0, 200.0)
  room.seesaw(0, 200.0, 520.0, Pivot { x: 290.0, dips: :right, balances: 200 })
  room.oak(0, 520.0, 800.0)
  var game = room.finish(100.0, :right, far_tank)
  play(edit game, 20, length: 125)
  expect game.shelves[1].is_level()
  play(edit game, 20, length: 127)
  expect game.shelves[1].is_tipped() and game.ending() == :splash
}

test "the pieces of a fallen jar tip a board, if they outweigh its counterweight" {
  // They land halfway out, where 100 g counts for 50.
  balances = each(49, 50)
  var room = Fittings()
  room.plank(0, 0.0, 800.0, 150)
  room.jars(0, [200.0])
  room.seesaw(1, 0.0, 300.0, Pivot { x: 100.0, dips: :right, balances: u16(balances) })
  var game = room.finish(600.0, :right, far_tank)
  play(edit game, 2)
  expect game.jars() == Tally { broken: 1 } and game.shelves[1].is_tipped() == (balances == 49)
}

// A generated cupboard has five rows of four bays, each 200 mm wide. Weights are in steps of 100 g,
// so that a load often equals a strength.
type Hundreds = Int where 1 <= it <= 12
type Board = missing | plank(Hundreds) | short_plank(Hundreds) | seesaw(Side, Hundreds)
data Bay { board: Board, kind: Kind, weight: Hundreds?, is_at_back: Bool }
type Bays = List<Bay> where 1 <= it.size <= 20

fn furnished(bays: Bays) -> Cupboard {
  var room = Fittings()
  room.plank(0, 0.0, 200.0, 900)
  for index in 1..20 {
    (bay, row, left) = (bays[index % bays.size], index / 4, F64(index % 4) * 200.0)
    match bay.board {
      :missing => continue
      :plank(strength) => room.plank(row, left, left + 200.0, u16(strength * 100))
      :short_plank(strength) => room.plank(row, left, left + 130.0, u16(strength * 100))
      :seesaw(dips, balances) => {
        pivot = Pivot { x: left + 100.0, dips, balances: u16(balances * 100) }
        room.seesaw(row, left, left + 200.0, pivot)
      }
    }

    weight = bay.weight else continue
    lane: Lane = if bay.is_at_back { :back } else { :middle }
    room.put(bay.kind, row, left + 70.0, u16(weight * 100), lane: lane)
  }

  room.finish(100.0, :right, far_tank)
}

// Loads go by a body's `place`, so this checks it against where the body really is.
fn is_where_it_weighs(body: Body, shelves: [Shelf], overhang: F64) -> Bool {
  :shelf(index) = body.place else return true
  shelf = shelves[index]
  var surface = shelf.y
  if shelf.pivot is some(pivot) {
    surface += (body.x - pivot.x) * pivot.dips.sign * shelf.tilt.tan()
  }

  shelf.left - overhang <= body.x <= shelf.right + overhang and body.y.is_near(surface, 0.001)
}

test "in any cupboard, things weigh on the board under them, and an ending is final" (
  bays: Bays,
  length: Length,
) {
  set_time_limit(120s)
  var game = furnished(bays)
  while game.ending() is none and game.ticks < 3600 {
    game.tick(game.newt.length < length or game.ticks > 900)

    // His feet span half of his length, and he weighs on the nearer side of a gap.
    expect is_where_it_weighs(game.walker.body, game.shelves, F64(game.newt.length) / 4.0)
    expect game.things.all(thing => is_where_it_weighs(thing.body, game.shelves, 0.0))
  }

  ended = copy game
  expect ended.ending() is not none
  play(edit game, 2, length: 400)
  expect game.ending() == ended.ending() and game.jars() == ended.jars()
  expect game.shelves == ended.shelves and game.newt.length == ended.newt.length
}

// A thing either comes down with him from the top, or waits on the shelf below. They're close
// together, so that he often lands on one, is landed on, or outgrows a pair from inside it.
type Offset = Int where -150 <= it <= 150
type Stance = at_back | in_middle | in_pair(spare: u8)
data Clutter { kind: Kind, weight: Hundreds, offset: Offset, stance: Stance, is_on_top: Bool }
type Clutters = List<Clutter> where 1 <= it.size <= 4

fn cluttered(clutters: Clutters, facing: Side) -> Cupboard {
  var room = Fittings()
  room.plank(0, 0.0, 800.0, 50)
  room.plank(1, 0.0, 800.0, 60_000)
  for it in clutters {
    (row, x) = (if it.is_on_top { 0 } else { 1 }, 400.0 + F64(it.offset))
    match it.stance {
      :at_back => room.put(it.kind, row, x, u16(it.weight * 90), lane: :back)
      :in_middle => room.put(it.kind, row, x, u16(it.weight * 90))
      :in_pair(spare) => room.jar_pair(row, x, 100 + Int(spare))
    }
  }

  room.finish(400.0, facing, far_tank)
}

test "however they come to overlap, he never reaches the middle of a thing that's in his way" (
  clutters: Clutters,
  facing: Side,
  length: Length,
) {
  var game = cluttered(clutters, facing)
  for _ in 0..1500 {
    before = copy game
    game.tick(game.newt.length < length)
    for index, thing in before.things {
      is_beside_him = before.walker.body.is_on(1) and thing.body.is_on(1)
      if not is_beside_him or not thing.is_in_way_of(game.newt.length) { continue }
      was = thing.body.x - before.walker.body.x
      now = game.things[index].body.x - game.walker.body.x
      expect was == 0.0 or was * now > 0.0
    }
  }
}

test "landing on an iron, he turns back or pushes it only if its middle is ahead" {
  (offset, weight, facing, gait) = each(
    (1, 2, Side.left, Gait.turning(40, 1_800_000)),
    (1, 1, Side.right, Gait.pushing),
    (0, 2, Side.right, Gait.walking),
    (-1, 1, Side.right, Gait.walking),
  )
  iron = Clutter { kind: :iron, weight, offset, stance: :in_middle, is_on_top: each(false, true) }
  var game = cluttered([iron], :right)
  while not game.walker.body.is_on(1) { game.tick(false) }
  game.tick(false)
  expect (game.walker.facing, game.walker.gait) == (facing, gait)
}
