import ./syllabus { lessons }

test "the game plays the same at any frame rate" {
  var steady = Attempt(lessons[0]), choppy = Attempt(lessons[0])
  frames = each(30, 144, 1000)
  steady.advance(3.004, true)
  for _ in 0..frames { choppy.advance(3.004 / F64(frames), true) }
  expect steady.game == choppy.game and steady.game.ticks == 360
}

test "a tap between two frames still adds a millimeter" {
  var attempt = Attempt(lessons[0])
  attempt.tap()
  attempt.advance(0.001, false)
  attempt.advance(1.0, false)
  expect attempt.game.newt.length == 101
}
