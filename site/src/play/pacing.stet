// Counts his turns, to tell when he's stuck.
import ../rules/cupboard { Cupboard }
import ../rules/dead_end { is_dead_end }
import ./events { Event }

const turns_before_nudge = 3

pub type Pacing { pub readonly idle_turns: Int = 0, pub readonly is_stuck: Bool = false }

pub fn Pacing.new() -> Pacing { Pacing {} }

// `game` is as that tick left it.
pub fn Pacing.follow_tick(edit self, events: [Event], game: Cupboard, is_charmed: Bool) {
  if is_charmed or game.walker.body.place == :air { self = Pacing() }
  if events.any(event => event is :turned(_)) {
    @idle_turns += 1
    @is_stuck = @is_stuck or (@idle_turns >= turns_before_nudge and is_dead_end(game))
  }
}
