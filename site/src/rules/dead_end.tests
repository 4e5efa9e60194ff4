import ./body { Tank }
import ./fittings { Fittings }
import ./shelf { Pivot }

// He's 10 cm long, and sets off from the left wall.
fn is_stuck_in(room: Fittings, tank_fits: Int) -> Bool {
  is_dead_end(room.finish(42.0, :right, Tank { left: 0.0, right: F64(tank_fits) }))
}

fn oak_top() -> Fittings {
  var room = Fittings()
  room.oak(0, 0.0, 800.0)
  room
}

test "a board that he could crack is a way on, if he'd then fit the tank" {
  // With the jar, it takes more than 800 g.
  var room = Fittings()
  room.oak(0, 0.0, 600.0)
  room.plank(0, 600.0, 800.0, 900)
  room.jars(0, [700.0])
  expect is_stuck_in(room, 200) and not is_stuck_in(room, 201)
}

test "however wide the tank is, he can't grow past 40 cm" {
  strength = each(6399, 6400)
  var room = Fittings()
  room.plank(0, 0.0, 800.0, u16(strength))
  expect is_stuck_in(room, 800) == (strength == 6400)
}

test "a thing that he could push is a way on, and a weak board beyond it isn't" {
  var room = Fittings()
  room.oak(0, 0.0, 600.0)
  room.put(:iron, 0, 400.0, 800)
  room.plank(0, 600.0, 800.0, 150)
  expect is_stuck_in(room, 200) and not is_stuck_in(room, 201)
}

test "a thing that's against the wall or at the back can't be pushed" {
  var room = oak_top()
  room.put(:iron, 0, 764.0, 150)
  room.put(:iron, 0, 400.0, 150, lane: :back)
  expect is_stuck_in(room, 300)
}

test "a pair of jars gives only if he can outgrow it" {
  var room = oak_top()
  room.jar_pair(0, 400.0, 150)
  expect is_stuck_in(room, 150) and not is_stuck_in(room, 151)
}

test "a push counts even if only a middling length can make it" {
  // The iron takes 19.9 cm. Once he outgrows the jars behind it, the three take 21.5 cm.
  fits = each(198, 199)
  var room = oak_top()
  room.put(:iron, 0, 400.0, 780)
  room.jar_pair(0, 460.0, fits)
  expect is_stuck_in(room, 210) == (fits == 198)
}

test "a blue board counts as far out as he walks on it" {
  // He turns 42 mm from the wall, where his weight counts for a shade over half.
  var room = Fittings()
  room.oak(0, 0.0, 600.0)
  room.seesaw(0, 600.0, 800.0, Pivot { x: 716.0, dips: :right, balances: 400 })
  expect is_stuck_in(room, 199) and not is_stuck_in(room, 200)
}

test "a board that will tip when he steps off it is about to give" {
  // The iron counts for 150 g. By the time he leaves the board, he takes off 100.
  var room = Fittings()
  room.seesaw(0, 0.0, 60.0, Pivot { x: 30.0, dips: :left, balances: 140 })
  room.put(:iron, 0, 0.0, 150, lane: :back)
  room.oak(0, 60.0, 800.0)
  expect not is_stuck_in(room, 200)
}

test "he isn't stuck on his way to a drop, unless he's too long for the tank" {
  var room = Fittings()
  room.oak(0, 0.0, 400.0)
  expect not is_stuck_in(room, 100) and is_stuck_in(room, 99)
}

test "he isn't stuck until everything else is at rest" {
  var room = oak_top()
  room.plank(1, 0.0, 800.0, 50)
  room.jars(1, [700.0])
  var game = room.finish(42.0, :right, Tank { left: 0.0, right: each(99.0, 200.0) })
  while game.things[0].body.place != :floor {
    expect not is_dead_end(game)
    game.tick(false)
  }

  expect is_dead_end(game)
}
