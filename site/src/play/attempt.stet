// One go at one puzzle. This turns the page's frames into the game's ticks.
import ../rules/cupboard { Cupboard, is_as_it_was, is_same_cupboard }
import ../rules/dead_end { is_dead_end }
import ../rules/space { tick_seconds }
import ./events { Event, events_between }
import ./memory { Memory, remember }
import ./pacing { Pacing }
import ./puzzle { Cue, Puzzle, calls_for_charm }
import ./remark { Remark }
import ./trail { Trail }

pub type Attempt {
  pub readonly game: Cupboard,
  pub readonly recent: List<Memory> = [],
  pub readonly remark: Remark = :opening,
  script: List<Cue> = [],
  spare_seconds: F64 = 0.0,
  unspent_taps: Size = 0,
  pacing: Pacing = Pacing(),
  trail: Trail,
}
  // Back can't take him into another cupboard, or to anywhere but a shelf or his start.
  claim is_same_cupboard(@game, @trail.start)
  claim every landing in @trail.landings {
    is_same_cupboard(landing, @trail.start) and landing.walker.body.place is :shelf(_)
  }
  // A player is never told to resume a game that's going on, or one that he has outgrown.
  claim if @remark == :resume {
    @trail.has_just_gone_back and @game.newt.length <= @game.tank.fits()
  }
  // Nor is a player told that he's too long while he fits.
  claim if @remark == :too_long { @game.newt.length > @game.tank.fits() }
  // No other remark hides that he's stuck.
  claim if @pacing.is_stuck { @remark == :stuck }

pub fn Attempt.new(puzzle: Puzzle) -> Attempt {
  claim identical(result.game, puzzle.start)
  claim result.script.is_empty() and result.unspent_taps == 0
  claim identical(result.trail.start, puzzle.start) and result.trail.landings.is_empty()

  Attempt { game: puzzle.start, trail: Trail(puzzle.start) }
}

// An attempt that plays the puzzle's solution by itself.
pub fn Attempt.demonstration(puzzle: Puzzle) -> Attempt {
  Attempt { ..Attempt(puzzle), script: puzzle.solution, remark: :watch }
}

pub fn Attempt.is_demonstration(self) -> Bool { not @script.is_empty() }

// Each press casts the charm afresh for one tick at least, even if it's over before the next frame.
pub fn Attempt.tap(edit self) {
  claim identical(self, Attempt { ..old self, unspent_taps: @unspent_taps })
  claim @unspent_taps == old @unspent_taps + 1

  @unspent_taps += 1
}

pub fn Attempt.can_go_back(self) -> Bool {
  claim result == (@script.is_empty() and @game.walker.body.place != :water)

  not @is_demonstration() and @game.walker.body.place != :water
}

// Returns him to his last landing, or to the one before it if he has only just gone back. The
// result is false if he can't go back.
pub fn Attempt.go_back(edit self) -> Bool {
  claim result == old @can_go_back()
  claim if not result { identical(self, old self) }

  // He never shrinks, and Back leaves no charm waiting that would make him grow.
  claim @game.newt.length == old @game.newt.length
  claim if result { @unspent_taps == 0 and @script.is_empty() }

  spec kept = max(old @trail.landings.size - Int(old @trail.has_just_gone_back), 0)
  claim if result {
    is_as_it_was(@game, if kept == 0 { old @trail.start } else { (old @trail.landings)[kept - 1] })
  }

  claim if result {
    identical(@trail.landings[..], (old @trail.landings)[..kept])
  }

  claim if result {
    @trail.has_just_gone_back and @pacing.idle_turns == 0 and not @pacing.is_stuck
  }

  claim if result { @remark == :resume or @remark == :too_long }
  claim identical(@trail.start, old @trail.start)

  if not @can_go_back() { return false }
  @game.rewind(@trail.go_back())

  // His turns, any waiting taps and the effects belong to the play that was undone.
  self = Attempt { game: @game, remark: Remark.after_back(@game), trail: @trail }
  true
}

// Returns what happened in that time.
pub fn Attempt.advance(edit self, seconds: F64, is_held: Bool) -> List<Event> {
  claim @game.newt.length >= old @game.newt.length

  // He grows only under the charm, which is a hold, a tap or the teacher's demonstration.
  spec is_charmed = is_held or old @unspent_taps > 0 or not (old @script).is_empty()
  claim if not is_charmed { @game.newt.length == old @game.newt.length }

  // A tap is worth one millimeter at most, and nothing here makes a tap or starts a demonstration.
  claim if not is_held and (old @script).is_empty() {
    @game.newt.length + @unspent_taps <= old @game.newt.length + old @unspent_taps
  }

  claim identical(@script, old @script)

  // Nor is a tap lost, while he's in the cupboard and has room to grow.
  claim if @game.walker.body.place is :shelf(_) | :air and @game.newt.length < 400 {
    @game.newt.length + @unspent_taps >= old @game.newt.length + old @unspent_taps
  }

  var events = List<Event>()
  @spare_seconds += seconds
  while @spare_seconds >= tick_seconds {
    @spare_seconds -= tick_seconds
    if @unspent_taps == 0 {
      events.append(@tick(is_held or calls_for_charm(@script, @game)))
    } else if @game.newt.is_growing() {
      // The last press ended in a pause or between frames. The next mustn't take over its speed.
      events.append(@tick(false))
    } else {
      @unspent_taps -= 1
      events.append(@tick(true))
    }
  }

  events
}

fn Attempt.tick(edit self, is_charmed: Bool) -> List<Event> {
  // The charm or a fall starts the count of his turns afresh. Until then, he's stuck from a third
  // or later turn in a dead end.
  spec has_turned = any event in result { event is :turned(_) }
  claim if is_charmed or @game.walker.body.place == :air {
    @pacing.idle_turns == Int(has_turned) and not @pacing.is_stuck
  } else {
    @pacing.idle_turns == old @pacing.idle_turns + Int(has_turned)
      and @pacing.is_stuck
        == (old @pacing.is_stuck or (has_turned and @pacing.idle_turns >= 3 and is_dead_end(@game)))
  }

  // Only coming down on a shelf from the air is a landing.
  claim if old @game.walker.body.place == :air and @game.walker.body.place is :shelf(_) {
    identical(@trail.landings, old @trail.landings + [@game])
  } else {
    identical(@trail.landings, old @trail.landings)
  }

  claim identical(@trail.start, old @trail.start) and not @trail.has_just_gone_back

  // When nothing happens, the only remark that gives way is the one to resume.
  claim if result.is_empty() {
    @remark == if old @remark == :resume { :opening } else { old @remark }
  }

  before = copy @game
  @game.tick(is_charmed)
  events = events_between(before, @game)
  @trail.follow_tick(before, @game)
  @pacing.follow_tick(events, @game, is_charmed)
  remember(edit @recent, events)
  @remark = @remark.after_tick(events, @game, @pacing.is_stuck)
  events
}
