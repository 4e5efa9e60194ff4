// One go at one lesson. This turns the page's frames into the game's ticks.
import ../rules/cupboard { Cupboard, is_as_it_was, is_same_cupboard }
import ../rules/dead_end { is_dead_end }
import ../rules/space { tick_seconds }
import ./events { Event, events_between }
import ./lesson { Cue, Lesson, calls_for_charm }
import ./remark { Remark }

// No effect lasts longer than this.
const seconds_remembered = 2.0
const turns_before_nudge = 3

pub data Memory { event: Event, age: F64 = 0.0 }

pub type Attempt {
  pub readonly game: Cupboard,
  pub readonly recent: List<Memory> = [],
  pub readonly remark: Remark = :opening,
  script: List<Cue> = [],
  idle_turns: Int = 0,
  is_stuck: Bool = false,
  spare_seconds: F64 = 0.0,
  unspent_taps: Size = 0,
  start: Cupboard,

  // The game as it was at each of his landings on a shelf, with the latest last.
  landings: List<Cupboard> = [],

  // Whether he has gone back, and no tick has passed since.
  has_just_gone_back: Bool = false,
}
  // Back can't take him into another cupboard, or to anywhere but a shelf or his start.
  claim is_same_cupboard(@game, @start)
  claim every landing in @landings {
    is_same_cupboard(landing, @start) and landing.walker.body.place is :shelf(_)
  }
  // A player is never told to resume a game that's going on, or one that he has outgrown.
  claim if @remark == :resume {
    @has_just_gone_back and @game.newt.length <= @game.tank.fits()
  }
  // Nor is a player told that he's too long while he fits.
  claim if @remark == :too_long { @game.newt.length > @game.tank.fits() }
  // No other remark hides that he's stuck.
  claim if @is_stuck { @remark == :stuck }

pub fn Attempt.new(lesson: Lesson) -> Attempt {
  claim identical(result.game, lesson.start)
  claim result.script.is_empty() and result.unspent_taps == 0
  claim identical(result.start, lesson.start) and result.landings.is_empty()

  Attempt { game: lesson.start, start: lesson.start }
}

// An attempt that plays the lesson's solution by itself.
pub fn Attempt.demonstration(lesson: Lesson) -> Attempt {
  Attempt { game: lesson.start, start: lesson.start, script: lesson.solution, remark: :watch }
}

pub fn Attempt.is_demonstration(self) -> Bool { not @script.is_empty() }

// Each press casts the charm afresh for one tick at least, even if it's over before the next frame.
pub fn Attempt.tap(edit self) {
  claim identical(self, Attempt { ..old self, unspent_taps: @unspent_taps })
  claim @unspent_taps == old @unspent_taps + 1

  @unspent_taps += 1
}

pub fn Attempt.can_go_back(self) -> Bool {
  claim result == (@script.is_empty() and @game.walker.body.place != :water)

  not @is_demonstration() and @game.walker.body.place != :water
}

// Returns him to his last landing, or to the one before it if he has only just gone back. The
// result is false if he can't go back.
pub fn Attempt.go_back(edit self) -> Bool {
  claim result == old @can_go_back()
  claim if not result { identical(self, old self) }

  // He never shrinks, and Back leaves no charm waiting that would make him grow.
  claim @game.newt.length == old @game.newt.length
  claim if result { @unspent_taps == 0 and @script.is_empty() }

  spec kept = max(old @landings.size - Int(old @has_just_gone_back), 0)
  claim if result {
    is_as_it_was(@game, if kept == 0 { old @start } else { (old @landings)[kept - 1] })
  }

  claim if result { identical(@landings[..], (old @landings)[..kept]) }
  claim if result { @has_just_gone_back and @idle_turns == 0 and not @is_stuck }
  claim if result { @remark == :resume or @remark == :too_long }
  claim identical(@start, old @start)

  if not @can_go_back() { return false }
  if @has_just_gone_back { _ = @landings.pop() }
  @game.rewind(@landings.last() else @start)

  // His turns, any waiting taps and the effects belong to the play that was undone.
  self = Attempt {
    game: @game,
    remark: Remark.after_back(@game),
    start: @start,
    landings: @landings,
    has_just_gone_back: true,
  }

  true
}

// Returns what happened in that time.
pub fn Attempt.advance(edit self, seconds: F64, is_held: Bool) -> List<Event> {
  claim @game.newt.length >= old @game.newt.length

  // He grows only under the charm, which is a hold, a tap or the teacher's demonstration.
  spec is_charmed = is_held or old @unspent_taps > 0 or not (old @script).is_empty()
  claim if not is_charmed { @game.newt.length == old @game.newt.length }

  // A tap is worth one millimeter at most, and nothing here makes a tap or starts a demonstration.
  claim if not is_held and (old @script).is_empty() {
    @game.newt.length + @unspent_taps <= old @game.newt.length + old @unspent_taps
  }

  claim identical(@script, old @script)

  // Nor is a tap lost, while he's in the cupboard and has room to grow.
  claim if @game.walker.body.place is :shelf(_) | :air and @game.newt.length < 400 {
    @game.newt.length + @unspent_taps >= old @game.newt.length + old @unspent_taps
  }

  var events = List<Event>()
  @spare_seconds += seconds
  while @spare_seconds >= tick_seconds {
    @spare_seconds -= tick_seconds
    if @unspent_taps == 0 {
      events.append(@tick(is_held or calls_for_charm(@script, @game)))
    } else if @game.newt.is_growing() {
      // The last press ended in a pause or between frames. The next mustn't take over its speed.
      events.append(@tick(false))
    } else {
      @unspent_taps -= 1
      events.append(@tick(true))
    }
  }

  events
}

fn Attempt.tick(edit self, is_charmed: Bool) -> List<Event> {
  // The charm or a fall starts the count of his turns afresh. Until then, he's stuck from a third
  // or later turn in a dead end.
  spec has_turned = any event in result { event is :turned(_) }
  claim if is_charmed or @game.walker.body.place == :air {
    @idle_turns == Int(has_turned) and not @is_stuck
  } else {
    @idle_turns == old @idle_turns + Int(has_turned)
      and @is_stuck == (old @is_stuck or (has_turned and @idle_turns >= 3 and is_dead_end(@game)))
  }

  // Only coming down on a shelf from the air is a landing.
  claim if old @game.walker.body.place == :air and @game.walker.body.place is :shelf(_) {
    identical(@landings, old @landings + [@game])
  } else {
    identical(@landings, old @landings)
  }

  claim identical(@start, old @start) and not @has_just_gone_back

  // When nothing happens, the only remark that gives way is the one to resume.
  claim if result.is_empty() {
    @remark == if old @remark == :resume { :opening } else { old @remark }
  }

  before = copy @game
  @game.tick(is_charmed)
  @has_just_gone_back = false
  if before.walker.body.place == :air and @game.walker.body.place is :shelf(_) {
    @landings.push(@game)
  }

  if is_charmed or @game.walker.body.place == :air {
    @idle_turns = 0
    @is_stuck = false
  }

  events = events_between(before, @game)
  if events.any(event => event is :turned(_)) {
    @idle_turns += 1
    @is_stuck = @is_stuck or (@idle_turns >= turns_before_nudge and is_dead_end(@game))
  }

  for edit memory in @recent { memory.age += tick_seconds }
  @recent.retain(memory => memory.age < seconds_remembered)
  for event in events { @recent.push(Memory { event }) }
  @remark = @remark.after_tick(events, @game, @is_stuck)
  events
}
