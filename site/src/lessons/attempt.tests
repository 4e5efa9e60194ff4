import ../quizzes/quiz { QuizNumber, quiz }
import ../rules/fittings { Fittings }
import ../rules/thing { Tally }
import ./first_term { long_stride, pick_your_moment, tipping_point, twice_the_length, weak_spot }
import ./games {
  LessonIndex, LessonSeconds, QuizSeconds, attempt_after, attempt_from, pass_ticks, play_until,
  tick,
}
import ./labels { labels_of }
import ./marks { mark }
import ./second_term { avalanche, dead_weight, final_exam, soft_landing, tread_lightly }
import ./syllabus { lessons }

test "the game plays the same at any frame rate" {
  var steady = Attempt(weak_spot()), choppy = Attempt(weak_spot())
  frames = each(30, 144, 1000)
  _ = steady.advance(3.004, true)
  for _ in 0..frames { _ = choppy.advance(3.004 / F64(frames), true) }
  expect steady.game == choppy.game and steady.game.ticks == 360
}

test "a tap between two frames still adds a millimeter" {
  var attempt = Attempt(weak_spot())
  attempt.tap()
  _ = attempt.advance(0.001, false)
  _ = attempt.advance(1.0, false)
  expect attempt.game.newt.length == 101
}

// These are in ticks. No tick need pass between two presses, as in a pause or a slow frame.
type TapTicks = Int where 0 <= it <= 24
type RestTicks = Int where 0 <= it <= 3

test "each tap adds just one millimeter, whatever press came before it" (
  first_hold: u8,
  taps: List<(RestTicks, TapTicks)>,
) {
  var room = Fittings()
  room.plank(0, 0.0, 800.0, 7000)
  var attempt = attempt_from(room.finish(400.0, :right, weak_spot().start.tank))
  pass_ticks(edit attempt, first_hold, true)
  length = copy attempt.game.newt.length
  for (rested, held) in taps {
    pass_ticks(edit attempt, rested, false)
    attempt.tap()
    pass_ticks(edit attempt, held, true)
  }

  pass_ticks(edit attempt, 600, false)
  expect attempt.game.newt.length == min(length + taps.size, 400)
}

const stuck = "Stuck? He can't shrink, but you can restart."

test "each crack in the avalanche is explained by the load that had built up" {
  // He's 633.2 g, and the things that he brings down are 400, 500 and 600 g.
  var attempt = Attempt(avalanche())
  expect play_until(edit attempt, 10.0, [Cue { at: 0.0, length: 185 }]) == [
    "Crack! That was 1,034 g on a board marked 600 g.",
    "Crack! That was 1,534 g on a board marked 1,200 g.",
    "Crack! That was 2,134 g on a board marked 2,100 g.",
    "Crack! That was 2,134 g on a board marked 1,900 g.",
  ]
}

test "a player who has overgrown him is told why, and then what to do" {
  var attempt = Attempt(twice_the_length())
  expect play_until(edit attempt, 40.0, [Cue { at: 0.0, length: 231 }])[1..] == [
    "At 23.1 cm, he steps over a gap that fits 23 cm.",
    "Stuck? He can't shrink, but you can restart.",
  ]
}

test "pacing by an iron that he could grow to push isn't called being stuck" {
  var attempt = Attempt(dead_weight())
  expect play_until(edit attempt, 40.0, []) == ["To push that, he has to weigh more than 500 g."]
}

test "in Dead Weight, a player who takes their time isn't told to restart" {
  var attempt = Attempt(dead_weight())
  cues = [Cue { at: 0.2, length: 174 }, Cue { at: 35.0, length: 193 }]
  expect not play_until(edit attempt, 60.0, cues).has(stuck)
  expect mark(attempt.game, dead_weight().par).stars() == 3
}

test "in The Final Exam, nothing hides what he has to weigh to push the iron" {
  var attempt = Attempt(final_exam())
  cues = [Cue { at: 0.8, length: 135 }, Cue { at: 9.0, length: 186 }, Cue { at: 30.0, length: 225 }]
  expect not play_until(edit attempt, 29.0, cues).has(stuck)
  expect attempt.remark == "To push that, he has to weigh more than 900 g."
  expect not play_until(edit attempt, 60.0, cues).has(stuck)
  expect mark(attempt.game, final_exam().par).stars() == 3
}

test "in Soft Landing, he's called stuck on top once there's nothing left to push" {
  var attempt = attempt_after(soft_landing(), 25.0, [Cue { at: 0.0, length: 208 }])
  expect attempt.remark == stuck and attempt.game.walker.body.y == 0.0

  // He goes on stepping over the gaps, which would otherwise be remarked on.
  expect play_until(edit attempt, 60.0, []).is_empty()
}

test "in Pick Your Moment, he's told what the iron takes, and then that he's stuck behind it" {
  var attempt = Attempt(pick_your_moment())
  cues = [Cue { at: 0.0, length: 181 }, Cue { at: each(4.65, 8.25), length: 182 }]
  expect play_until(edit attempt, 15.0, cues)[1..]
    == ["To push that, he has to weigh more than 3,000 g.", stuck]
}

test "he's never called stuck in a lesson that's left alone" {
  var attempt = Attempt(lessons[each(0..lessons.size)])
  expect not play_until(edit attempt, 60.0, []).has(stuck)
}

test "in Twice the Length, a tap every two seconds keeps him from being called stuck" {
  expect attempt_after(twice_the_length(), 16.0, [Cue { at: 0.0, length: 240 }]).remark == stuck

  var attempt = Attempt(twice_the_length()), cues: List<Cue> = [Cue { at: 0.0, length: 240 }]
  for tap in 0..15 {
    cues.push(Cue { at: 6.0 + 2.0 * F64(tap), length: 241 + tap })
  }

  expect not play_until(edit attempt, 36.0, cues).has(stuck)
  expect attempt.game.newt.length == 255
}

test "once he's been called stuck, a tap lets other remarks through for three more turns" {
  var attempt = Attempt(twice_the_length())
  expect play_until(edit attempt, 16.0, [Cue { at: 0.0, length: 240 }]).last() == stuck
  expect play_until(edit attempt, 26.0, [Cue { at: 16.0, length: 241 }])
    == ["At 24.1 cm, he steps over a gap that fits 23 cm."]
  expect play_until(edit attempt, 32.0, []) == [stuck]
}

test "a fall starts the count of his turns afresh" {
  // He turns at the right wall, and then walks off the top onto a shelf with no way down.
  var room = Fittings()
  room.oak(0, 400.0, 800.0)
  room.oak(1, 0.0, 800.0)
  var attempt = attempt_from(room.finish(600.0, :right, weak_spot().start.tank)), turns = 0
  while turns < 4 {
    expect attempt.remark != stuck
    turns += tick(edit attempt, false).count(event => event is :turned(_))
  }

  expect attempt.remark == stuck
}

test "each jar that breaks is heard once, though its pieces fall again" {
  var attempt = Attempt(tread_lightly())
  events = attempt.advance(30.0, true)
  expect events.count(event => event is :smashed(_, _)) == 3 and attempt.game.jars().broken == 3
  expect attempt.recent.is_empty()
}

test "in Soft Landing's demonstration, each board tips once and the cushion catches the jar" {
  var attempt = Attempt.demonstration(soft_landing())
  events = attempt.advance(40.0, false)
  told = events.filter(event => event is :tipped | :cushioned | :smashed(_, _))
  expect told.filter_map(event => event.remark(attempt.game))
    == ["Over it tips!", "Over it tips!", "The cushion caught it."]
}

test "each lesson's demonstration plays a game that's worth three stars" {
  lesson = lessons[each(0..lessons.size)]
  var attempt = Attempt.demonstration(lesson)
  _ = attempt.advance(60.0, false)
  expect mark(attempt.game, lesson.par).stars() == 3
}

test "time goes on after the splash, so that he sinks and swims" {
  var attempt = Attempt.demonstration(avalanche())
  _ = attempt.advance(20.004, false)
  expect attempt.game.ending() == :splash and attempt.game.ticks == 2400
}

// This finds out by playing. He paces there and back at each length in turn, a tap at a time.
fn is_stranded(start: Cupboard) -> Bool {
  var game = copy start
  while game.newt.length <= game.tank.fits() {
    for _ in 0..2 {
      facing = copy game.walker.facing
      while game.walker.facing == facing {
        game.tick(false)
        if game.walker.gait == :pushing or game.walker.body.place == :air { return false }
      }
    }

    game.tick(true)
  }

  true
}

// Whether the boards and things would keep still for the next few ticks.
fn is_still(start: Cupboard) -> Bool {
  var game = copy start
  for _ in 0..3 { game.tick(false) }
  game.shelves == start.shelves
    and game.things.filter(it => it.body.place != :water)
      == start.things.filter(it => it.body.place != :water)
}

// A player follows the solution for some seconds, and then makes presses of their own. Each is a
// wait and then a hold.
type Presses = List<(u8, u8)> where it.size <= 3

fn astray(lesson: Lesson, followed: Int, presses: Presses) -> Cupboard {
  var game = lesson.played(lesson.solution, followed)
  for (waited, held) in presses {
    for _ in 0..Int(waited) * 4 { game.tick(false) }
    for _ in 0..Int(held) * 2 { game.tick(true) }
  }

  game
}

test "in any game of the lessons, he's called stuck from his third turn, just when he's stranded" (
  index: LessonIndex,
  followed: LessonSeconds,
  presses: Presses,
) {
  set_time_limit(240s)
  expect_stuck_just_when_stranded(astray(lessons[index], followed, presses))
}

test "in any game of a quiz, he's called stuck from his third turn, just when he's stranded" (
  number: QuizNumber,
  followed: QuizSeconds,
  presses: Presses,
) {
  set_time_limit(240s)
  game = astray(quiz(number), followed, presses)
  expect_stuck_just_when_stranded(game)
  _ = is_called_stuck_and_lost(game, 3600)
}

fn expect_stuck_just_when_stranded(game: Cupboard) {
  var attempt = attempt_from(game), turns = 0
  var is_due = false
  while turns < 4 and attempt.game.ending() is none {
    has_turned = tick(edit attempt, false).any(event => event is :turned(_))
    turns = if attempt.game.walker.body.place == :air { 0 } else { turns + Int(has_turned) }
    if has_turned and turns >= 3 and not is_due {
      is_due = is_still(attempt.game) and is_stranded(attempt.game)
    }

    expect (attempt.remark == stuck) == is_due
  }
}

test "no game of the lessons ends in a splash once he's been called stuck" (
  index: LessonIndex,
  followed: LessonSeconds,
  presses: Presses,
  waited: u8,
) {
  set_time_limit(240s)
  _ = is_called_stuck_and_lost(astray(lessons[index], followed, presses), 3000 + Int(waited) * 5)
}

test "no quiz ends in a splash once he's been called stuck, after a hold that was 2 cm too long" {
  set_time_limit(600s)
  first = 1 + 333 * each(0..3)
  var called = 0
  for number in first..first + 333 {
    it = quiz(number)
    cue = it.solution[number % it.solution.size]
    var game = copy it.start
    while game.newt.length < cue.length { game.tick(calls_for_charm(it.solution, game)) }
    for _ in 0..60 { game.tick(true) }
    called += Int(is_called_stuck_and_lost(game, 3600))
  }

  expect called >= 30
}

// Leaves him for some ticks. If he's called stuck by then, this expects that no splash can follow.
fn is_called_stuck_and_lost(game: Cupboard, ticks: Int) -> Bool {
  var attempt = attempt_from(game)
  pass_ticks(edit attempt, ticks, false)
  if attempt.remark != stuck { return false }

  // One hold goes on to the tank's limit, and at each centimeter a copy of the game lets go.
  var held = copy attempt.game
  while held.newt.length < held.tank.fits() and held.ending() is none {
    length = min(held.newt.length + 10, held.tank.fits())
    while held.newt.length < length and held.ending() is none { held.tick(true) }
    var released = copy held
    for _ in 0..2400 { released.tick(false) }
    expect released.ending() != :splash
  }

  true
}

const back = "Back he goes. Resume when you're ready."
const too_long = "He's too long for his tank, so you'll have to restart."

// Leaves him alone, and returns how many seconds passed, to a tenth.
fn seconds_until(edit attempt: Attempt, is_done: fn(Attempt) -> Bool) -> Text {
  var ticks = 0
  while not is_done(attempt) and ticks < 7200 {
    _ = tick(edit attempt, false)
    ticks += 1
  }

  (F64(ticks) * tick_seconds).to_fixed(1)
}

// Whether he's on this row, counting the top as 0, and within 5 mm of x.
fn is_at(attempt: Attempt, row: Int, x: F64) -> Bool {
  body = attempt.game.walker.body
  body.place is :shelf(_) and body.y == 200.0 * F64(row) and body.x.is_near(x, 5.0)
}

test "in A Long Stride, Back from the floor lets him try the gap again, as often as he likes" {
  var attempt = attempt_after(long_stride(), 10.0, [Cue { at: 0.8, length: 130 }])
  for _ in 0..3 {
    expect attempt.game.ending() == :missed
    expect attempt.go_back()
    expect is_at(attempt, 1, 190.0) and attempt.game.walker.facing == :left
    expect attempt.game.shelves[0].is_broken and attempt.remark == back
    expect seconds_until(edit attempt, it => it.game.walker.body.place == :floor) == "4.0"
  }

  expect attempt.go_back()
  pass_ticks(edit attempt, 84, false)
  while attempt.game.newt.length < 184 { _ = tick(edit attempt, true) }
  pass_ticks(edit attempt, 1200, false)
  expect mark(attempt.game, long_stride().par).stars() == 3 and not attempt.can_go_back()
}

test "in A Weak Spot, a second Back goes to the landing before" {
  var attempt = attempt_after(weak_spot(), 6.0, [Cue { at: 1.0, length: 147 }])
  expect attempt.go_back()
  expect is_at(attempt, 2, 660.0)
  expect attempt.go_back()
  expect is_at(attempt, 1, 415.0)
  expect seconds_until(edit attempt, it => it.game.ending() is not none) == "5.3"
  expect mark(attempt.game, weak_spot().par).stars() == 3
}

test "in Avalanche, Back restores the boards with their loads, and they crack again" {
  var attempt = attempt_after(avalanche(), 5.4, [Cue { at: 0.3, length: 185 }])
  expect attempt.game.walker.body.place == :air and not attempt.recent.is_empty()
  for _ in 0..3 { expect attempt.go_back() }
  expect attempt.game.walker.body.y == 200.0 and attempt.recent.is_empty()
  expect labels_of(attempt.game).map(it => it.text)[..3]
    == ["1,534 of 1,200 g", "600 of 2,100 g", "0 of 1,900 g"]
  expect attempt.advance(10.0, false).count(event => event is :cracked(_, _)) == 3
  expect mark(attempt.game, avalanche().par).stars() == 3
}

test "in Tipping Point, Back starts the count of his turns afresh" {
  var attempt = attempt_after(tipping_point(), 19.0, [Cue { at: 0.0, length: 230 }])
  expect attempt.remark == stuck
  expect attempt.go_back()
  expect attempt.remark == back and attempt.game.walker.body.y == 600.0
  expect seconds_until(edit attempt, it => it.remark == stuck) == "10.2"
}

test "walking from board to board isn't a landing, so Back goes to where he started" {
  var attempt = attempt_after(weak_spot(), 5.0, [])
  for _ in 0..2 {
    expect attempt.go_back()
    expect attempt.game == weak_spot().start
  }
}

test "nor is striding over a gap a landing, so Back goes to where he came down on that row" {
  var attempt = Attempt(twice_the_length())
  expect play_until(edit attempt, 16.0, [Cue { at: 0.0, length: 231 }])
    .has("At 23.1 cm, he steps over a gap that fits 23 cm.")
  expect attempt.go_back() and attempt.game.walker.body.y == 200.0
  expect attempt.go_back() and attempt.game.walker == twice_the_length().start.walker
}

test "a first Back in the very tick of a landing stays at that landing" {
  var attempt = attempt_after(weak_spot(), 2.6, [Cue { at: 1.0, length: 147 }])
  _ = seconds_until(edit attempt, it => it.game.walker.body.y == 200.0)
  expect attempt.go_back()
  expect is_at(attempt, 1, 415.0)
}

test "a newt who has grown since he landed keeps his length, even if it wedged him" {
  var attempt = Attempt(weak_spot())
  _ = attempt.advance(20.0, true)
  length = copy attempt.game.newt.length
  expect attempt.game.ending() == :wedged
  for _ in 0..5 {
    expect attempt.go_back()
    expect attempt.game.newt.length == length and not attempt.game.newt.is_growing()
  }

  expect attempt.game.walker == weak_spot().start.walker
}

test "the remark that he's too long stays as he walks, until something else is remarked on" {
  var attempt = attempt_after(tread_lightly(), 12.0, [Cue { at: 0.0, length: 281 }])
  for _ in 0..5 { expect attempt.go_back() }
  pass_ticks(edit attempt, 12, false)
  expect attempt.remark == too_long
  expect play_until(edit attempt, 30.0, [])[0].starts_with("Crack!")
}

test "the remark to resume gives way even to a tap that makes him too long" {
  var attempt = attempt_after(tread_lightly(), 12.0, [Cue { at: 0.0, length: 280 }])
  for _ in 0..5 { expect attempt.go_back() }
  expect attempt.remark == back
  attempt.tap()
  pass_ticks(edit attempt, 1, false)
  expect attempt.game.newt.length == 281 and attempt.remark == Attempt(tread_lightly()).remark
}

test "a jar that has broken since the landing is whole again, and is counted once" {
  var attempt = Attempt(tread_lightly())
  _ = attempt.advance(30.0, true)
  expect attempt.game.jars() == Tally { whole: 5, broken: 3 }
  for _ in 0..5 { expect attempt.go_back() }
  expect attempt.game.jars() == Tally { whole: 8, broken: 0 }
}

test "Back drops a tap that hadn't been spent" {
  var attempt = Attempt(weak_spot())
  attempt.tap()
  expect attempt.go_back()
  _ = attempt.advance(1.0, false)
  expect attempt.game.newt.length == 100
}

// The waits and holds are in units of 3 ticks, and may be too short for any to pass.
type Move = wait(u8) | hold(u8) | back
type Moves = List<Move> where it.size <= 12

// This keeps every tick of a game, and goes back by cutting off the end until it finds a landing.
type Film { frames: List<Cupboard>, is_wound_back: Bool = false }

fn Film.wind_back(edit self) {
  if @is_wound_back and @frames.size > 1 { _ = @frames.pop() }
  while @frames.size > 1 {
    (previous, last) =
      (@frames[@frames.size - 2].walker.body, @frames[@frames.size - 1].walker.body)
    if previous.place == :air and last.place is :shelf(_) { break }
    _ = @frames.pop()
  }

  @is_wound_back = true
}

fn film_tick(edit attempt: Attempt, edit film: Film, is_charmed: Bool) {
  var plain = copy attempt.game
  plain.tick(is_charmed)
  _ = tick(edit attempt, is_charmed)
  expect attempt.game == plain and attempt.remark != back
  film.frames.push(plain)
  film.is_wound_back = false
}

fn expect_back_matches_film(lesson: Lesson, followed: Int, moves: Moves) {
  var attempt = Attempt(lesson), film = Film { frames: [lesson.start] }
  for _ in 0..followed * 120 {
    film_tick(edit attempt, edit film, calls_for_charm(lesson.solution, attempt.game))
  }

  for move in moves {
    if move is :wait(units) | :hold(units) {
      for _ in 0..Int(units) * 3 { film_tick(edit attempt, edit film, move is :hold(_)) }
    } else if attempt.game.walker.body.place == :water {
      expect not attempt.can_go_back() and not attempt.go_back()
    } else {
      length = copy attempt.game.newt.length
      expect attempt.go_back()
      film.wind_back()
      (now, then) = (attempt.game, film.frames[film.frames.size - 1])
      expect (now.walker, now.shelves, now.things) == (then.walker, then.shelves, then.things)
      expect now.newt.length == length
      expect attempt.remark == if length > lesson.start.tank.fits() { too_long } else { back }
    }
  }

  // He may now be longer than he could have been in that place, and the game must still end.
  _ = attempt.advance(40.0, true)
  jars = attempt.game.jars()
  expect attempt.game.ending() is not none and jars.whole + jars.broken == lesson.start.jars().whole
}

test "in any game of the lessons, Back goes where a film of the game would be wound back to" (
  index: LessonIndex,
  followed: LessonSeconds,
  moves: Moves,
) {
  set_time_limit(240s)
  expect_back_matches_film(lessons[index], followed, moves)
}

test "in any game of a quiz, Back goes where a film of the game would be wound back to" (
  number: QuizNumber,
  followed: QuizSeconds,
  moves: Moves,
) {
  set_time_limit(240s)
  expect_back_matches_film(quiz(number), followed, moves)
}
