import ../lessons/first_term { long_stride, tipping_point }
import ../lessons/second_term { counterweight, final_exam }
import ../rules/body { Tank }
import ../rules/fittings { Fittings }
import ../rules/shelf { Pivot }

test "every limit in the final exam is labeled, from the top down" {
  expect labels_of(final_exam().start).map(label => "{label.subject}: {label.text}") == [
    "Blue board: tips at 180 g",
    "Board: 0 of 450 g",
    "Pair of jars: fits 14.5 cm",
    "Board: 100 of 900 g",
    "Gap: fits 18 cm",
    "Board: 0 of 2,000 g",
    "Tank: fits 24 cm",
  ]
}

test "an opening's label knows when he has outgrown it" {
  // He's 18.4 cm by then.
  game = long_stride().played(long_stride().solution, 6)
  expect labels_of(game).map(label => (label.text, label.limit == :length(true)))
    == [("fits 18 cm", true), ("fits 21 cm", false), ("fits 30 cm", false)]
}

test "an iron behind the pivot raises the weight that a board tips at" {
  // The 600 g iron lands 155 mm behind the pivot of a 195 mm arm, so it counts for 477 g.
  expect labels_of(counterweight().start).any(label => label.text == "tips at 100 g")
  game = counterweight().played(counterweight().solution, 6)
  expect labels_of(game).any(label => label.text == "tips at 577 g")
}

test "a board on top tips once his tag reads the weight on its label" {
  var game = each(tipping_point(), final_exam()).start
  grams = game.shelves[1].pivot?.balances else panic("the second board should tip")
  for _ in 0..2400 { game.tick(shown_grams(game.newt.weight()) < grams) }
  expect game.shelves[1].is_tipped()
}

test "a pair of jars, a gap and the tank all show as outgrown just when he can't get through" {
  length = each(119, 120, 121)
  var room = Fittings()
  room.oak(0, 0.0, 600.0)
  room.jar_pair(0, 400.0, 120)
  room.oak(0, 660.0, 800.0)
  var game = room.finish(60.0, :right, Tank { left: 560.0, right: 680.0 })
  while game.newt.length < length { game.tick(true) }
  limit = Limit.length(length == 121)
  expect labels_of(game).map(label => (label.subject, label.text, label.limit)) == [
    ("Pair of jars", "fits 12 cm", limit),
    ("Gap", "fits 12 cm", limit),
    ("Tank", "fits 12 cm", limit),
  ]

  // The pair weighs more than he does, so he turns back if he doesn't fit.
  for _ in 0..1200 { game.tick(false) }
  expect (game.ending() == :splash) == (length <= 120)
  expect (game.walker.body.x > 400.0) == (length <= 120)
}

test "oak has a label from three quarters of its strength until it breaks" {
  // He adds 100 g to the iron.
  (iron, label) =
    each((3649, ""), (3650, "3,750 of 5,000 g"), (4900, "5,000 of 5,000 g"), (4901, ""))
  var room = Fittings()
  room.oak(0, 0.0, 800.0)
  room.put(:iron, 0, 700.0, u16(iron))
  var game = room.finish(100.0, :right, Tank { left: 0.0, right: 300.0 })
  game.tick(false)
  expect labels_of(game).filter(it => it.subject == "Board").map(it => it.text).join("") == label
}

test "each label in the final exam hangs under what it's about" {
  // The first is near the end that dips, which is at 240. The others are under the middle.
  expect labels_of(final_exam().start).map(label => (label.x, label.y)) == [
    (328.0, 46.0), (680.0, 232.0), (440.0, 248.0), (310.0, 432.0), (475.0, 476.0), (370.0, 832.0),
    (330.0, 1150.0),
  ]
}

test "a blue board's label fills as he walks out, and goes once it has tipped" {
  var room = Fittings()
  room.seesaw(0, 0.0, 600.0, Pivot { x: 200.0, dips: :right, balances: 50 })
  var game = room.finish(300.0, :right, Tank { left: 0.0, right: 300.0 })

  // A quarter of the way out, his 100 g counts for 25.
  expect labels_of(game).map(label => label.limit) == [:weight(0.5), :length(false)]
  for _ in 0..120 { game.tick(false) }
  expect labels_of(game).map(label => label.subject) == ["Tank"]
}

test "a pair of jars loses its label when it's smashed" {
  var room = Fittings()
  room.plank(0, 0.0, 800.0, 200)
  room.jar_pair(0, 600.0, 150)
  room.oak(1, 0.0, 800.0)
  var game = room.finish(100.0, :right, Tank { left: 0.0, right: 300.0 })
  expect labels_of(game).map(label => label.subject) == ["Board", "Pair of jars", "Tank"]
  for _ in 0..120 { game.tick(false) }
  expect labels_of(game).map(label => label.subject) == ["Tank"]
}
