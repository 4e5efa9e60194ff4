// Everything that moves, from the back of the cupboard to the front.
import browser
import ../rules/cupboard { Cupboard }
import ../rules/space { tick_seconds }
import ../rules/thing { Thing }
import ./aquarium { draw_tank_back, draw_tank_front }
import ./boards { draw_shelf }
import ./brush { Pen }
import ./poses { draw_newt }
import ./props { draw_thing }
import ./room { draw_posts }
import ./tags { draw_labels, draw_newt_tag }

pub fn draw_scene(pen: Pen, game: Cupboard) {
  seconds = F64(game.ticks) * tick_seconds
  draw_tank_back(pen, game.tank, seconds)
  for index, shelf in game.shelves { draw_shelf(pen, shelf, game.strain_on(index), seconds) }
  draw_things(pen, game, seconds, thing => thing.lane is not :near(_))
  draw_labels(pen, game)
  draw_newt(pen, game, seconds)
  draw_things(pen, game, seconds, thing => thing.lane is :near(_))
  draw_tank_front(pen, game.tank, seconds)
  draw_posts(pen)
  draw_newt_tag(pen, game)
}

fn draw_things(pen: Pen, game: Cupboard, seconds: F64, is_wanted: fn(Thing) -> Bool) {
  for index, thing in game.things {
    if is_wanted(thing) { draw_thing(pen, thing, index, seconds) }
  }
}
