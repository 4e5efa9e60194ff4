// Whether growing could still get him anywhere. This looks only one step ahead.
import ./cupboard { Cupboard, is_settled }
import ./measures { Length, greatest_length, weight_at }

// All else is at rest, and no length that he can reach and that fits the tank would make anything
// give on the stretch that he paces. Ask as he turns, so that two more turns cover all of it.
pub fn is_dead_end(game: Cupboard) -> Bool {
  spec is_still = every thing in game.things { is_settled(game, thing) }
  claim if result { is_still }
  claim if game.newt.length > game.tank.fits() { result == is_still }

  if not game.are_things_at_rest() { return false }
  if game.has_outgrown_tank() { return true }

  // He paces at the length that he is. A longer newt turns sooner, but he could grow anywhere.
  longest: Length = min(game.tank.fits(), greatest_length)
  var trial = copy game
  for facing in [game.walker.facing, game.walker.facing.opposite()] {
    while trial.walker.facing == facing {
      if not would_bear_him(trial, longest) { return false }
      if trial.walker.could_push(game.newt.length, longest, trial.things, trial.shelves) {
        return false
      }

      trial.tick(false)
    }
  }

  true
}

// Whether he'd have a level board under him, if he were this long where he is now.
fn would_bear_him(game: Cupboard, length: Length) -> Bool {
  :shelf(index) = game.walker.body.place else return false
  shelf = game.shelves[index]
  load = game.load_on(index) - game.newt.weight() + weight_at(length)
  leverage = shelf.leverage_of(weight_at(length), game.walker.body.x)
  shelf.would_hold(load, leverage + game.leverage_of_things(index))
}
