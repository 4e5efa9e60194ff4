import ../rules/body { Tank }
import ../rules/fittings { Fittings }

// The top gives way when he's 14.3 cm, and drops him and a jar. The tank is on the right.
fn finished(jar_x: F64, tank_left: F64) -> Cupboard {
  var room = Fittings()
  room.plank(0, 0.0, 800.0, 390)
  room.jars(0, [jar_x])
  var game = room.finish(400.0, :right, Tank { left: tank_left, right: 800.0 })
  while game.ending() is none { game.tick(game.newt.length < 143) }
  game
}

test "the splash, the jars and par each earn a star" {
  expect mark(finished(700.0, 400.0), 143).stars() == 3
  expect mark(finished(700.0, 400.0), 142)
    == Marks { is_home: true, has_spared_jars: true, is_within_par: false }
  expect mark(finished(100.0, 400.0), 143)
    == Marks { is_home: true, has_spared_jars: false, is_within_par: true }
  expect mark(finished(100.0, 400.0), 142).stars() == 1
  expect mark(finished(700.0, 650.0), 143).stars() == 0
}
