import ../lessons/first_term { weak_spot }
import ../lessons/second_term { avalanche }
import ../lessons/syllabus { lessons }
import ../rules/fittings { Fittings }
import ./games { attempt_from, pass_ticks }
import ./marks { mark }

// These are in ticks. No tick need pass between two presses, as in a pause or a slow frame.
type TapTicks = Int where 0 <= it <= 24
type RestTicks = Int where 0 <= it <= 3

test "the game plays the same at any frame rate" {
  var steady = Attempt(weak_spot()), choppy = Attempt(weak_spot())
  frames = each(30, 144, 1000)
  _ = steady.advance(3.004, true)
  for _ in 0..frames { _ = choppy.advance(3.004 / F64(frames), true) }
  expect steady.game == choppy.game and steady.game.ticks == 360
}

test "a tap between two frames still adds a millimeter" {
  var attempt = Attempt(weak_spot())
  attempt.tap()
  _ = attempt.advance(0.001, false)
  _ = attempt.advance(1.0, false)
  expect attempt.game.newt.length == 101
}

test "each tap adds just one millimeter, whatever press came before it" (
  first_hold: u8,
  taps: List<(RestTicks, TapTicks)>,
) {
  var room = Fittings()
  room.plank(0, 0.0, 800.0, 7000)
  var attempt = attempt_from(room.finish(400.0, :right, weak_spot().start.tank))
  pass_ticks(edit attempt, first_hold, true)
  length = copy attempt.game.newt.length
  for (rested, held) in taps {
    pass_ticks(edit attempt, rested, false)
    attempt.tap()
    pass_ticks(edit attempt, held, true)
  }

  pass_ticks(edit attempt, 600, false)
  expect attempt.game.newt.length == min(length + taps.size, 400)
}

test "each lesson's demonstration plays a game that's worth three stars" {
  lesson = lessons[each(0..lessons.size)]
  var attempt = Attempt.demonstration(lesson)
  _ = attempt.advance(60.0, false)
  expect mark(attempt.game, lesson.par).stars() == 3
}

test "time goes on after the splash, so that he sinks and swims" {
  var attempt = Attempt.demonstration(avalanche())
  _ = attempt.advance(20.004, false)
  expect attempt.game.ending() == :splash and attempt.game.ticks == 2400
}
