import ../lessons/first_term { long_stride, tipping_point, twice_the_length, weak_spot }
import ../lessons/second_term { avalanche, tread_lightly }
import ../lessons/syllabus { lessons }
import ../quizzes/quiz { QuizNumber, quiz }
import ../rules/cupboard { Cupboard }
import ../rules/space { tick_seconds }
import ../rules/thing { Tally }
import ./attempt { Attempt }
import ./games {
  LessonIndex, LessonSeconds, QuizSeconds, attempt_after, pass_ticks, play_until, tick,
}
import ./labels { labels_of }
import ./marks { mark }
import ./puzzle { Cue, Puzzle, calls_for_charm }

// Leaves him alone, and returns how many seconds passed, to a tenth.
fn seconds_until(edit attempt: Attempt, is_done: fn(Attempt) -> Bool) -> Text {
  var ticks = 0
  while not is_done(attempt) and ticks < 7200 {
    _ = tick(edit attempt, false)
    ticks += 1
  }

  (F64(ticks) * tick_seconds).to_fixed(1)
}

// Whether he's on this row, counting the top as 0, and within 5 mm of x.
fn is_at(attempt: Attempt, row: Int, x: F64) -> Bool {
  body = attempt.game.walker.body
  body.place is :shelf(_) and body.y == 200.0 * F64(row) and body.x.is_near(x, 5.0)
}

// The waits and holds are in units of 3 ticks, and may be too short for any to pass.
type Move = wait(u8) | hold(u8) | back
type Moves = List<Move> where it.size <= 12

// This keeps every tick of a game, and goes back by cutting off the end until it finds a landing.
type Film { frames: List<Cupboard>, is_wound_back: Bool = false }

fn Film.wind_back(edit self) {
  if @is_wound_back and @frames.size > 1 { _ = @frames.pop() }
  while @frames.size > 1 {
    (previous, last) =
      (@frames[@frames.size - 2].walker.body, @frames[@frames.size - 1].walker.body)
    if previous.place == :air and last.place is :shelf(_) { break }
    _ = @frames.pop()
  }

  @is_wound_back = true
}

fn film_tick(edit attempt: Attempt, edit film: Film, is_charmed: Bool) {
  var plain = copy attempt.game
  plain.tick(is_charmed)
  _ = tick(edit attempt, is_charmed)
  expect attempt.game == plain and attempt.remark != :resume
  film.frames.push(plain)
  film.is_wound_back = false
}

fn expect_back_matches_film(puzzle: Puzzle, followed: Int, moves: Moves) {
  var attempt = Attempt(puzzle), film = Film { frames: [puzzle.start] }
  for _ in 0..followed * 120 {
    film_tick(edit attempt, edit film, calls_for_charm(puzzle.solution, attempt.game))
  }

  for move in moves {
    if move is :wait(units) | :hold(units) {
      for _ in 0..Int(units) * 3 { film_tick(edit attempt, edit film, move is :hold(_)) }
    } else if attempt.game.walker.body.place == :water {
      expect not attempt.can_go_back() and not attempt.go_back()
    } else {
      length = copy attempt.game.newt.length
      expect attempt.go_back()
      film.wind_back()
      (now, then) = (attempt.game, film.frames[film.frames.size - 1])
      expect (now.walker, now.shelves, now.things) == (then.walker, then.shelves, then.things)
      expect now.newt.length == length
      expect attempt.remark == if length > puzzle.start.tank.fits() { :too_long } else { :resume }
    }
  }

  // He may now be longer than he could have been in that place, and the game must still end.
  _ = attempt.advance(40.0, true)
  jars = attempt.game.jars()
  expect attempt.game.ending() is not none and jars.whole + jars.broken == puzzle.start.jars().whole
}

test "in A Long Stride, Back from the floor lets him try the gap again, as often as he likes" {
  var attempt = attempt_after(long_stride(), 10.0, [Cue { at: 0.8, length: 130 }])
  for _ in 0..3 {
    expect attempt.game.ending() == :missed
    expect attempt.go_back()
    expect is_at(attempt, 1, 190.0) and attempt.game.walker.facing == :left
    expect attempt.game.shelves[0].is_broken and attempt.remark == :resume
    expect seconds_until(edit attempt, it => it.game.walker.body.place == :floor) == "4.0"
  }

  expect attempt.go_back()
  pass_ticks(edit attempt, 84, false)
  while attempt.game.newt.length < 184 { _ = tick(edit attempt, true) }
  pass_ticks(edit attempt, 1200, false)
  expect mark(attempt.game, long_stride().par).stars() == 3 and not attempt.can_go_back()
}

test "in A Weak Spot, a second Back goes to the landing before" {
  var attempt = attempt_after(weak_spot(), 6.0, [Cue { at: 1.0, length: 147 }])
  expect attempt.go_back()
  expect is_at(attempt, 2, 660.0)
  expect attempt.go_back()
  expect is_at(attempt, 1, 415.0)
  expect seconds_until(edit attempt, it => it.game.ending() is not none) == "5.3"
  expect mark(attempt.game, weak_spot().par).stars() == 3
}

test "in Avalanche, Back restores the boards with their loads, and they crack again" {
  var attempt = attempt_after(avalanche(), 5.4, [Cue { at: 0.3, length: 185 }])
  expect attempt.game.walker.body.place == :air and not attempt.recent.is_empty()
  for _ in 0..3 { expect attempt.go_back() }
  expect attempt.game.walker.body.y == 200.0 and attempt.recent.is_empty()
  expect labels_of(attempt.game).map(it => it.text)[..3]
    == ["1,534 of 1,200 g", "600 of 2,100 g", "0 of 1,900 g"]
  expect attempt.advance(10.0, false).count(event => event is :cracked(_, _)) == 3
  expect mark(attempt.game, avalanche().par).stars() == 3
}

test "in Tipping Point, Back starts the count of his turns afresh" {
  var attempt = attempt_after(tipping_point(), 19.0, [Cue { at: 0.0, length: 230 }])
  expect attempt.remark == :stuck
  expect attempt.go_back()
  expect attempt.remark == :resume and attempt.game.walker.body.y == 600.0
  expect seconds_until(edit attempt, it => it.remark == :stuck) == "10.2"
}

test "walking from board to board isn't a landing, so Back goes to where he started" {
  var attempt = attempt_after(weak_spot(), 5.0, [])
  for _ in 0..2 {
    expect attempt.go_back()
    expect attempt.game == weak_spot().start
  }
}

test "nor is striding over a gap a landing, so Back goes to where he came down on that row" {
  var attempt = Attempt(twice_the_length())
  expect play_until(edit attempt, 16.0, [Cue { at: 0.0, length: 231 }]).has(:stepped_over(231, 230))
  expect attempt.go_back() and attempt.game.walker.body.y == 200.0
  expect attempt.go_back() and attempt.game.walker == twice_the_length().start.walker
}

test "a first Back in the very tick of a landing stays at that landing" {
  var attempt = attempt_after(weak_spot(), 2.6, [Cue { at: 1.0, length: 147 }])
  _ = seconds_until(edit attempt, it => it.game.walker.body.y == 200.0)
  expect attempt.go_back()
  expect is_at(attempt, 1, 415.0)
}

test "a newt who has grown since he landed keeps his length, even if it wedged him" {
  var attempt = Attempt(weak_spot())
  _ = attempt.advance(20.0, true)
  length = copy attempt.game.newt.length
  expect attempt.game.ending() == :wedged
  for _ in 0..5 {
    expect attempt.go_back()
    expect attempt.game.newt.length == length and not attempt.game.newt.is_growing()
  }

  expect attempt.game.walker == weak_spot().start.walker
}

test "the remark that he's too long stays as he walks, until something else is remarked on" {
  var attempt = attempt_after(tread_lightly(), 12.0, [Cue { at: 0.0, length: 281 }])
  for _ in 0..5 { expect attempt.go_back() }
  pass_ticks(edit attempt, 12, false)
  expect attempt.remark == :too_long
  expect play_until(edit attempt, 30.0, [])[0] is :cracked(_, _)
}

test "the remark to resume gives way even to a tap that makes him too long" {
  var attempt = attempt_after(tread_lightly(), 12.0, [Cue { at: 0.0, length: 280 }])
  for _ in 0..5 { expect attempt.go_back() }
  expect attempt.remark == :resume
  attempt.tap()
  pass_ticks(edit attempt, 1, false)
  expect attempt.game.newt.length == 281 and attempt.remark == :opening
}

test "a jar that has broken since the landing is whole again, and is counted once" {
  var attempt = Attempt(tread_lightly())
  _ = attempt.advance(30.0, true)
  expect attempt.game.jars() == Tally { whole: 5, broken: 3 }
  for _ in 0..5 { expect attempt.go_back() }
  expect attempt.game.jars() == Tally { whole: 8, broken: 0 }
}

test "Back drops a tap that hadn't been spent" {
  var attempt = Attempt(weak_spot())
  attempt.tap()
  expect attempt.go_back()
  _ = attempt.advance(1.0, false)
  expect attempt.game.newt.length == 100
}

test "in any game of the lessons, Back goes where a film of the game would be wound back to" (
  index: LessonIndex,
  followed: LessonSeconds,
  moves: Moves,
) {
  set_time_limit(240s)
  expect_back_matches_film(lessons[index], followed, moves)
}

test "in any game of a quiz, Back goes where a film of the game would be wound back to" (
  number: QuizNumber,
  followed: QuizSeconds,
  moves: Moves,
) {
  set_time_limit(240s)
  expect_back_matches_film(quiz(number), followed, moves)
}
