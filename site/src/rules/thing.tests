fn dropped(kind: Kind, x: F64, cushions: [Body] = []) -> Thing {
  var thing = Thing(kind, 100, :middle, Body { x, y: 0.0, place: :air })
  for _ in 0..600 {
    thing.advance([Shelf(500.0, 800.0, 200.0, 900)], Tank { left: 0.0, right: 300.0 }, cushions)
  }

  thing
}

test "a jar breaks on a shelf or the floor, but not in the tank" {
  expect dropped(:jar, 600.0).is_broken
  expect dropped(:jar, 400.0).is_broken
  expect not dropped(:jar, 200.0).is_broken
}

test "a cushion saves only the jar that lands on it" {
  cushion = Body { x: 600.0, y: 200.0, place: :shelf(0) }
  expect not dropped(:jar, 680.0, cushions: [cushion]).is_broken
  expect dropped(:jar, 690.0, cushions: [cushion]).is_broken
  expect dropped(:jar, 600.0, cushions: [Body { ..cushion, y: 400.0, place: :shelf(1) }]).is_broken
}

test "the tally has the jars wherever they've got to, and nothing else" {
  things = [dropped(:jar, 600.0), dropped(:jar, 400.0), dropped(:jar, 200.0), dropped(:book, 600.0)]
  expect tally(things) == Tally { whole: 1, broken: 2 }
  expect tally([]) == Tally {}
}

test "a pair of jars lets through a newt of exactly the marked length" {
  jar = Thing(:jar, 100, :near(170), Body { x: 0.0, y: 0.0, place: :floor })
  expect not jar.is_in_way_of(170) and jar.is_in_way_of(171)
  expect not dropped(:jar, 600.0).is_in_way_of(400)
}
