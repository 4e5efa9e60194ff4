import ./shelf { Pivot }
import ./space { Side }

const tank = Tank { left: 100.0, right: 400.0 }

fn dropped(x: F64, shelves: [Shelf], length: Int) -> Body {
  var body = Body { x, y: 0.0, place: :air }
  for _ in 0..600 { body.advance(shelves, tank, length) }
  body
}

test "a body lands on the highest shelf in its way, however fast it's going" {
  y = F64(each(1..=4)) * 200.0
  body = dropped(500.0, [Shelf(0.0, 800.0, 900.0, 500), Shelf(400.0, 600.0, y, 500)], 0)
  expect body == Body { x: 500.0, y, place: :shelf(1) }
}

test "a body lands on a tipped board whose end is just above the next row" {
  var board = Shelf(0.0, 600.0, 200.0, 900, pivot: Pivot { x: 190.0, dips: :right, balances: 1 })
  for _ in 0..60 { board.bear(0, 2.0) }
  var body = Body { x: 548.0, y: 392.0, place: :air, speed_y: 1370.0 }
  body.advance([Shelf(0.0, 800.0, 400.0, 500), board], tank, 0)
  expect body.place == :shelf(1)
}

test "what falls on the rising end of a swinging board lands on it" {
  var board = Shelf(0.0, 600.0, 400.0, 900, pivot: Pivot { x: 120.0, dips: :right, balances: 1 })
  var body = Body { x: 40.0, y: each(330.0, 365.0, 395.0), place: :air }
  while body.place == :air {
    board.bear(0, 2.0)
    body.advance([board], tank, 0)
  }

  expect body.place == :shelf(0) and body.y < 400.0 and board.is_swinging()
}

test "a long newt who falls on a gap lands astride it" {
  shelves = [Shelf(0.0, 200.0, 200.0, 500), Shelf(290.0, 800.0, 200.0, 500)]
  expect dropped(280.0, shelves, 181).place == :shelf(1)
  expect dropped(280.0, shelves, 180).place == :water
}

test "the tank takes a newt as long as itself, and no longer" {
  expect dropped(250.0, [], 300).place == :water
  expect dropped(250.0, [], 301).place == :rim
  expect dropped(401.0, [], 100).place == :floor
}

test "nothing drifts into the tank through its side" {
  var body = Body { x: 410.0, y: rim_y, place: :air, speed_x: -300.0 }
  for _ in 0..120 { body.advance([], tank, 100) }
  expect body.place == :floor
}

test "a broken board drops things straight down, except from its ends" {
  (from, to) = each((550.0, 550.0), (400.0, 458.0), (700.0, 642.0))
  var board = Shelf(400.0, 700.0, 0.0, 0)
  board.bear(1, 0.0)
  var body = Body { x: from, y: 0.0, place: :shelf(0) }
  for _ in 0..240 { body.advance([board], tank, 100) }
  expect body.place == :floor and body.x.is_near(to, 2.0)
}

test "what lands on a tipped board slides off its low end" {
  var board = Shelf(400.0, 700.0, 200.0, 900, pivot: Pivot { x: 600.0, dips: :left, balances: 1 })
  expect dropped(650.0, [board], 100).place == :shelf(0)
  for _ in 0..60 { board.bear(0, 2.0) }
  expect dropped(650.0, [board], 100).place == :water
}

test "what slides toward a wall still leaves the board" {
  (left, dips) = each((0.0, Side.left), (600.0, Side.right))
  pivot = Pivot { x: left + 100.0, dips, balances: 1 }
  var board = Shelf(left, left + 200.0, 200.0, 900, pivot: pivot)
  for _ in 0..60 { board.bear(0, 2.0) }
  expect dropped(pivot.x, [board], 100).place == :floor
}
