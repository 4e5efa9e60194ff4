import ../lessons/first_term { pick_your_moment, twice_the_length, weak_spot }
import ../lessons/second_term { dead_weight, final_exam, soft_landing }
import ../lessons/syllabus { lessons }
import ../quizzes/quiz { QuizNumber, quiz }
import ../rules/cupboard { Cupboard }
import ../rules/fittings { Fittings }
import ../rules/measures { specks }
import ./attempt { Attempt }
import ./games {
  LessonIndex, LessonSeconds, QuizSeconds, attempt_after, attempt_from, pass_ticks, play_until,
  tick,
}
import ./marks { mark }
import ./puzzle { Cue, Puzzle, calls_for_charm }

// This finds out by playing. He paces there and back at each length in turn, a tap at a time.
fn is_stranded(start: Cupboard) -> Bool {
  var game = copy start
  while game.newt.length <= game.tank.fits() {
    for _ in 0..2 {
      facing = copy game.walker.facing
      while game.walker.facing == facing {
        game.tick(false)
        if game.walker.gait == :pushing or game.walker.body.place == :air { return false }
      }
    }

    game.tick(true)
  }

  true
}

// Whether the boards and things would keep still for the next few ticks.
fn is_still(start: Cupboard) -> Bool {
  var game = copy start
  for _ in 0..3 { game.tick(false) }
  game.shelves == start.shelves
    and game.things.filter(it => it.body.place != :water)
      == start.things.filter(it => it.body.place != :water)
}

// Each is a wait and then a hold.
type Presses = List<(u8, u8)> where it.size <= 3

// A player follows the solution for some seconds, and then makes presses of their own.
fn astray(puzzle: Puzzle, followed: Int, presses: Presses) -> Cupboard {
  var game = puzzle.played(puzzle.solution, followed)
  for (waited, held) in presses {
    for _ in 0..Int(waited) * 4 { game.tick(false) }
    for _ in 0..Int(held) * 2 { game.tick(true) }
  }

  game
}

fn expect_stuck_just_when_stranded(game: Cupboard) {
  var attempt = attempt_from(game), turns = 0
  var is_due = false
  while turns < 4 and attempt.game.ending() is none {
    has_turned = tick(edit attempt, false).any(event => event is :turned(_))
    turns = if attempt.game.walker.body.place == :air { 0 } else { turns + Int(has_turned) }
    if has_turned and turns >= 3 and not is_due {
      is_due = is_still(attempt.game) and is_stranded(attempt.game)
    }

    expect (attempt.remark == :stuck) == is_due
  }
}

// Leaves him for some ticks. If he's called stuck by then, this expects that no splash can follow.
fn is_called_stuck_and_lost(game: Cupboard, ticks: Int) -> Bool {
  var attempt = attempt_from(game)
  pass_ticks(edit attempt, ticks, false)
  if attempt.remark != :stuck { return false }

  // One hold goes on to the tank's limit, and at each centimeter a copy of the game lets go.
  var held = copy attempt.game
  while held.newt.length < held.tank.fits() and held.ending() is none {
    length = min(held.newt.length + 10, held.tank.fits())
    while held.newt.length < length and held.ending() is none { held.tick(true) }
    var released = copy held
    for _ in 0..2400 { released.tick(false) }
    expect released.ending() != :splash
  }

  true
}

test "in Dead Weight, a player who takes their time isn't told to restart" {
  var attempt = Attempt(dead_weight())
  cues = [Cue { at: 0.2, length: 174 }, Cue { at: 35.0, length: 193 }]
  expect not play_until(edit attempt, 60.0, cues).has(:stuck)
  expect mark(attempt.game, dead_weight().par).stars() == 3
}

test "in The Final Exam, nothing hides what he has to weigh to push the iron" {
  var attempt = Attempt(final_exam())
  cues = [Cue { at: 0.8, length: 135 }, Cue { at: 9.0, length: 186 }, Cue { at: 30.0, length: 225 }]
  expect not play_until(edit attempt, 29.0, cues).has(:stuck)
  expect attempt.remark.text() == "To push that, he has to weigh more than 900 g."
  expect not play_until(edit attempt, 60.0, cues).has(:stuck)
  expect mark(attempt.game, final_exam().par).stars() == 3
}

test "in Soft Landing, he's called stuck on top once there's nothing left to push" {
  var attempt = attempt_after(soft_landing(), 25.0, [Cue { at: 0.0, length: 208 }])
  expect attempt.remark == :stuck and attempt.game.walker.body.y == 0.0

  // He goes on stepping over the gaps, which would otherwise be remarked on.
  expect play_until(edit attempt, 60.0, []).is_empty()
}

test "in Pick Your Moment, he's told what the iron takes, and then that he's stuck behind it" {
  var attempt = Attempt(pick_your_moment())
  cues = [Cue { at: 0.0, length: 181 }, Cue { at: each(4.65, 8.25), length: 182 }]
  expect play_until(edit attempt, 15.0, cues)[1..] == [:too_heavy(specks(3000)), :stuck]
}

test "he's never called stuck in a lesson that's left alone" {
  var attempt = Attempt(lessons[each(0..lessons.size)])
  expect not play_until(edit attempt, 60.0, []).has(:stuck)
}

test "in Twice the Length, a tap every two seconds keeps him from being called stuck" {
  expect attempt_after(twice_the_length(), 16.0, [Cue { at: 0.0, length: 240 }]).remark == :stuck

  var attempt = Attempt(twice_the_length()), cues: List<Cue> = [Cue { at: 0.0, length: 240 }]
  for tap in 0..15 {
    cues.push(Cue { at: 6.0 + 2.0 * F64(tap), length: 241 + tap })
  }

  expect not play_until(edit attempt, 36.0, cues).has(:stuck)
  expect attempt.game.newt.length == 255
}

test "once he's been called stuck, a tap lets other remarks through for three more turns" {
  var attempt = Attempt(twice_the_length())
  expect play_until(edit attempt, 16.0, [Cue { at: 0.0, length: 240 }]).last() == :stuck
  expect play_until(edit attempt, 26.0, [Cue { at: 16.0, length: 241 }])
    == [:stepped_over(241, 230)]
  expect play_until(edit attempt, 32.0, []) == [:stuck]
}

test "a fall starts the count of his turns afresh" {
  // He turns at the right wall, and then walks off the top onto a shelf with no way down.
  var room = Fittings()
  room.oak(0, 400.0, 800.0)
  room.oak(1, 0.0, 800.0)
  var attempt = attempt_from(room.finish(600.0, :right, weak_spot().start.tank)), turns = 0
  while turns < 4 {
    expect attempt.remark != :stuck
    turns += tick(edit attempt, false).count(event => event is :turned(_))
  }

  expect attempt.remark == :stuck
}

test "in any game of the lessons, he's called stuck from his third turn, just when he's stranded" (
  index: LessonIndex,
  followed: LessonSeconds,
  presses: Presses,
) {
  set_time_limit(240s)
  expect_stuck_just_when_stranded(astray(lessons[index], followed, presses))
}

test "in any game of a quiz, he's called stuck from his third turn, just when he's stranded" (
  number: QuizNumber,
  followed: QuizSeconds,
  presses: Presses,
) {
  set_time_limit(240s)
  game = astray(quiz(number), followed, presses)
  expect_stuck_just_when_stranded(game)
  _ = is_called_stuck_and_lost(game, 3600)
}

test "no game of the lessons ends in a splash once he's been called stuck" (
  index: LessonIndex,
  followed: LessonSeconds,
  presses: Presses,
  waited: u8,
) {
  set_time_limit(240s)
  _ = is_called_stuck_and_lost(astray(lessons[index], followed, presses), 3000 + Int(waited) * 5)
}

test "no quiz ends in a splash once he's been called stuck, after a hold that was 2 cm too long" {
  set_time_limit(600s)
  first = 1 + 333 * each(0..3)
  var called = 0
  for number in first..first + 333 {
    it = quiz(number)
    cue = it.solution[number % it.solution.size]
    var game = copy it.start
    while game.newt.length < cue.length { game.tick(calls_for_charm(it.solution, game)) }
    for _ in 0..60 { game.tick(true) }
    called += Int(is_called_stuck_and_lost(game, 3600))
  }

  expect called >= 30
}
