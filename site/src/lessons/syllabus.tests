import ../rules/cupboard { Cupboard }
import ./lesson { Cue, calls_for_charm }
import ./marks { mark }

// Plays until the game ends, or for a minute.
fn played(lesson: Lesson, cues: [Cue]) -> Cupboard {
  var game = copy lesson.start
  while game.ending() is none and game.ticks < 7200 { game.tick(calls_for_charm(cues, game)) }
  game
}

test "each solution gets him home within par, with every jar whole, even if it's a little off" {
  lesson = lessons[each(0..lessons.size)]
  lateness = each(-0.2, 0.0, 0.2)
  game = played(lesson, lesson.solution.map(cue => Cue { ..cue, at: cue.at + lateness }))
  expect game.ending() == :splash
  expect game.newt.length <= lesson.par
  expect game.jars() == lesson.start.jars() and game.jars().broken == 0
}

test "left alone, he stays safely on top, so there's time to think" {
  game = played(lessons[each(0..lessons.size)], [])
  expect game.walker.body.y == 0.0
  expect game.shelves.all(shelf => shelf.is_level())
}

test "never letting go ends the game, and never wins it" {
  game = played(lessons[each(0..lessons.size)], [Cue { at: 0.0, length: 400 }])
  expect game.ending() == :wedged or game.ending() == :missed
}

test "in Soft Landing, pushing the jar first breaks it" {
  expect played(lessons[8], [Cue { at: 0.0, length: 155 }]).jars().broken == 1
}

test "in Counterweight, leaving the iron behind tips the board" {
  game = played(lessons[10], [Cue { at: 0.0, length: 165 }])
  expect game.shelves.any(shelf => shelf.is_tipped()) and game.ending() is none
}

// In Pick Your Moment, this drops him from wherever he is then. The irons are at 355 and 655.
fn last_straw(at: F64) -> List<Cue> { [Cue { at: 0.0, length: 181 }, Cue { at, length: 182 }] }

test "in Pick Your Moment, a drop on an iron's outer side leaves him on that side" {
  left = played(lessons[4], last_straw(4.65)).walker.body
  expect left.y == 200.0 and left.x < 355.0
  right = played(lessons[4], last_straw(8.25)).walker.body
  expect right.y == 200.0 and right.x > 655.0
}

test "in Pick Your Moment, he walks on from a drop that's past an iron's middle" {
  expect mark(played(lessons[4], last_straw(4.95)), lessons[4].par).stars() == 3
}

// What slides follows its own board, and would go through any other that was in the way.
test "no blue board is long enough to swing into another row" {
  for shelf in lessons[each(0..lessons.size)].start.shelves {
    var tipped = copy shelf
    for _ in 0..120 { tipped.bear(0, 100_000.0) }
    for x in 0..=800 {
      if tipped.spans(F64(x)) { expect tipped.surface_at(F64(x)).is_near(shelf.y, 199.0) }
    }
  }
}

type LessonIndex = Int where 0 <= it < 12

// Each press is a wait and then a hold, in ticks. After the last, the charm stays on.
test "any game can be ended, and its count of jars is then final" (
  index: LessonIndex,
  presses: List<(u8, u8)>,
) {
  set_time_limit(120s)
  var game = copy lessons[index].start
  for (waited, held) in presses {
    for _ in 0..Int(waited) * 3 { game.tick(false) }
    for _ in 0..held { game.tick(true) }
    if game.ending() is not none { break }
  }

  deadline = game.ticks + 3600
  while game.ending() is none and game.ticks < deadline { game.tick(true) }
  (ending, jars) = (game.ending(), game.jars())
  expect ending is not none
  expect jars.whole + jars.broken == lessons[index].start.jars().whole

  for _ in 0..240 { game.tick(true) }
  expect game.ending() == ending and game.jars() == jars
}
