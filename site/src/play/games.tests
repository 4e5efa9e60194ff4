// Helpers for the tests that play a game without the page.
import ../rules/cupboard { Cupboard }
import ../rules/space { tick_seconds }
import ./attempt { Attempt }
import ./events { Event }
import ./puzzle { Cue, Puzzle, calls_for_charm }
import ./remark { Remark }

pub type LessonIndex = Int where 0 <= it < 12

// How long a player follows the solution before going their own way. A quiz takes longer.
pub type LessonSeconds = Int where 0 <= it <= 18
pub type QuizSeconds = Int where 0 <= it <= 30

// An attempt that starts from any state of a game.
pub fn attempt_from(game: Cupboard) -> Attempt {
  Attempt(Puzzle { title: "", brief: "", par: 100, solution: [], start: game })
}

pub fn tick(edit attempt: Attempt, is_held: Bool) -> List<Event> {
  attempt.advance(tick_seconds, is_held)
}

pub fn pass_ticks(edit attempt: Attempt, ticks: Int, is_held: Bool) {
  for _ in 0..ticks { _ = tick(edit attempt, is_held) }
}

// Follows the cues until the game is that many seconds old, and returns each new remark.
pub fn play_until(edit attempt: Attempt, seconds: F64, cues: [Cue]) -> List<Remark> {
  var heard = List<Remark>()
  while F64(attempt.game.ticks) * tick_seconds < seconds {
    previous = copy attempt.remark
    _ = tick(edit attempt, calls_for_charm(cues, attempt.game))
    if attempt.remark != previous { heard.push(attempt.remark) }
  }

  heard
}

// A fresh attempt, once `play_until` has played it.
pub fn attempt_after(puzzle: Puzzle, seconds: F64, cues: [Cue]) -> Attempt {
  var attempt = Attempt(puzzle)
  _ = play_until(edit attempt, seconds, cues)
  attempt
}
