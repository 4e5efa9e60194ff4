// Everything that moves, from the back of the cupboard to the front.
import browser
import ../play/attempt { Attempt }
import ../rules/cupboard { Cupboard }
import ../rules/space { tick_seconds }
import ../rules/thing { Thing }
import ./aquarium { draw_tank_back, draw_tank_front }
import ./boards { draw_shelf }
import ./brush { Pen }
import ./effects { draw_effect }
import ./poses { draw_newt }
import ./props { draw_thing }
import ./pupils { draw_charm, draw_pupils }
import ./room { draw_posts }
import ./tags { draw_labels, draw_newt_tag }

pub fn draw_scene(pen: Pen, attempt: Attempt, least_font: F64) {
  game = attempt.game
  seconds = F64(game.ticks) * tick_seconds
  is_swimming = game.walker.body.place == :water

  draw_tank_back(pen, game.tank, seconds)
  draw_things(pen, game, seconds, :underwater)
  if is_swimming { draw_newt(pen, game, seconds) }
  draw_tank_front(pen, game.tank, seconds)

  for index, shelf in game.shelves { draw_shelf(pen, shelf, game.strain_on(index), seconds) }
  draw_posts(pen)
  draw_pupils(pen, game, seconds)
  draw_things(pen, game, seconds, :behind_newt)
  if game.newt.is_growing() { draw_charm(pen, game, seconds) }
  draw_labels(pen, game, least_font)
  if not is_swimming { draw_newt(pen, game, seconds) }
  draw_things(pen, game, seconds, :before_newt)

  for memory in attempt.recent { draw_effect(pen, game, memory) }
  draw_newt_tag(pen, game, least_font)
}

type Layer = underwater | behind_newt | before_newt

fn layer_of(thing: Thing) -> Layer {
  if thing.body.place == :water { return :underwater }
  if thing.lane is :near(_) { :before_newt } else { :behind_newt }
}

fn draw_things(pen: Pen, game: Cupboard, seconds: F64, layer: Layer) {
  for index, thing in game.things {
    if layer_of(thing) == layer { draw_thing(pen, game, index, seconds) }
  }
}
