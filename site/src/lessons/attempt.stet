// One go at one lesson. This turns the page's frames into the game's ticks.
import ../rules/cupboard { Cupboard }
import ../rules/space { tick_seconds }
import ./lesson { Lesson }

pub type Attempt {
  pub readonly game: Cupboard,
  spare_seconds: F64 = 0.0,
  has_unspent_tap: Bool = false,
}

pub fn Attempt.new(lesson: Lesson) -> Attempt { Attempt { game: lesson.start } }

// A press counts for one tick at least, even if it's over before the next frame.
pub fn Attempt.tap(edit self) { @has_unspent_tap = true }

pub fn Attempt.advance(edit self, seconds: F64, is_held: Bool) {
  claim @game.newt.length >= old @game.newt.length

  @spare_seconds += seconds
  while @spare_seconds >= tick_seconds {
    @spare_seconds -= tick_seconds
    @game.tick(is_held or @has_unspent_tap)
    @has_unspent_tap = false
  }
}
