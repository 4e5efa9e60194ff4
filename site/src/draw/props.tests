import ../lessons/second_term { soft_landing }

test "a jar that smashed before the cushion came isn't drawn on top of it" {
  var game = copy soft_landing().start
  for _ in 0..2400 { game.tick(game.ticks >= 144 and game.newt.length < 220) }
  (cushion, jar) = (game.things[0], game.things[1])
  expect jar.is_broken and jar.body.y == 600.0 and cushion.body.y == 600.0
  expect base_of(jar, game).1 == 601.0
}
