import ../rules/cupboard { Cupboard }
import ../rules/measures { Length }
import ../rules/space { tick_seconds, ticks_per_second }

// From `at` seconds into the game, hold the charm until he's this long.
pub data Cue { at: F64, length: Length }

// A lesson or a quiz. `par` is the length to finish within for a star, and `solution` earns all
// three.
pub data Puzzle { title: Text, brief: Text, par: Length, solution: List<Cue>, start: Cupboard }

pub fn calls_for_charm(cues: [Cue], game: Cupboard) -> Bool {
  cues.any(cue => F64(game.ticks) * tick_seconds >= cue.at and game.newt.length < cue.length)
}

// Follows the cues until the game ends, or is that many seconds old.
pub fn Puzzle.played(self, cues: [Cue], seconds: Int) -> Cupboard {
  var game = copy @start
  while game.ending() is none and game.ticks < seconds * ticks_per_second {
    game.tick(calls_for_charm(cues, game))
  }

  game
}
