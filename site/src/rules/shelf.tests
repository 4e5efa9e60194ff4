fn seesaw() -> Shelf {
  Shelf(100.0, 400.0, 200.0, 900, pivot: Pivot { x: 200.0, dips: :right, balances: 300 })
}

test "a shelf holds exactly its strength, and breaks at one speck more" {
  var shelf = Shelf(0.0, 300.0, 0.0, 800)
  shelf.bear(8_000_000, 0.0)
  expect shelf.is_level() and shelf.spans(150.0)
  shelf.bear(8_000_001, 0.0)
  expect shelf.is_broken and not shelf.spans(150.0)
}

test "a weight counts for half when it's halfway out, and holds the board down behind the pivot" {
  expect seesaw().leverage_of(specks(500), 400.0) == 500.0
  expect seesaw().leverage_of(specks(500), 300.0) == 250.0
  expect seesaw().leverage_of(specks(500), 100.0) == -250.0
}

test "a board tips once its counterweight is beaten, and stays tipped" {
  var shelf = seesaw()
  shelf.bear(specks(300), 300.0)
  expect shelf.downhill() is none
  shelf.bear(specks(301), 301.0)
  for _ in 0..120 { shelf.bear(0, 0.0) }
  expect shelf.downhill() == :right and not shelf.is_broken
  expect shelf.surface_at(300.0).is_near(254.6, 0.1)
  expect shelf.spans(375.0) and not shelf.spans(376.0)
}

test "a board would hold a load just when it's level after bearing it" {
  var shelf = each(seesaw(), seesaw().fully_tipped(), Shelf(0.0, 300.0, 0.0, 900))
  (load, leverage) = (specks(900) + each(0, 1), each(300.0, 300.1))
  would_hold = shelf.would_hold(load, leverage)
  shelf.bear(load, leverage)
  expect would_hold == shelf.is_level()
}

test "a board that's fully tipped is as a second's overbalance would leave it" {
  start = each(seesaw(), Shelf(0.0, 300.0, 0.0, 900))
  var shelf = copy start
  for _ in 0..120 { shelf.bear(0, 301.0) }
  expect start.fully_tipped() == shelf
}
