import ../play/games { LessonIndex }
import ../play/marks { mark }
import ../play/puzzle { Cue }

// Saved stars go by these places, and other tests call a lesson by its name.
test "the lessons keep their order" {
  expect lessons.map(lesson => lesson.title) == [
    "A Weak Spot", "Twice the Length", "Between the Jars", "Tipping Point", "Pick Your Moment",
    "A Long Stride", "Tread Lightly", "Dead Weight", "Soft Landing", "Avalanche", "Counterweight",
    "The Final Exam",
  ]
}

test "each solution gets him home within par, with every jar whole, even if it's a little off" {
  lesson = lessons[each(0..lessons.size)]
  lateness = each(-0.2, 0.0, 0.2)
  game = lesson.played(lesson.solution.map(cue => Cue { ..cue, at: cue.at + lateness }), 60)
  expect game.ending() == :splash
  expect game.newt.length <= lesson.par
  expect game.jars() == lesson.start.jars() and game.jars().broken == 0
}

test "left alone, he stays safely on top, so there's time to think" {
  game = lessons[each(0..lessons.size)].played([], 60)
  expect game.walker.body.y == 0.0
  expect game.shelves.all(shelf => shelf.is_level())
}

test "never letting go ends the game, and never wins it" {
  game = lessons[each(0..lessons.size)].played([Cue { at: 0.0, length: 400 }], 60)
  expect game.ending() == :wedged or game.ending() == :missed
}

test "in A Weak Spot, any length from 14.5 to 17 cm earns three stars, whenever he's grown" {
  (lesson, at) = (first_term.weak_spot(), F64(each(0..12)))
  for length in 145..=170 {
    expect mark(lesson.played([Cue { at, length }], 60), lesson.par).stars() == 3
  }
}

test "in Soft Landing, pushing the jar first breaks it" {
  expect second_term.soft_landing().played([Cue { at: 0.0, length: 155 }], 60).jars().broken == 1
}

test "in Counterweight, leaving the iron behind tips the board" {
  game = second_term.counterweight().played([Cue { at: 0.0, length: 165 }], 60)
  expect game.shelves.any(shelf => shelf.is_tipped()) and game.ending() is none
}

// In Pick Your Moment, this drops him from wherever he is then. The irons are at 355 and 655.
fn last_straw(at: F64) -> List<Cue> { [Cue { at: 0.0, length: 181 }, Cue { at, length: 182 }] }

test "in Pick Your Moment, a drop on an iron's outer side leaves him on that side" {
  left = first_term.pick_your_moment().played(last_straw(4.65), 60).walker.body
  expect left.y == 200.0 and left.x < 355.0
  right = first_term.pick_your_moment().played(last_straw(8.25), 60).walker.body
  expect right.y == 200.0 and right.x > 655.0
}

test "in Pick Your Moment, he walks on from a drop that's past an iron's middle" {
  lesson = first_term.pick_your_moment()
  expect mark(lesson.played(last_straw(4.95), 60), lesson.par).stars() == 3
}

// What slides follows its own board, and would go through any other that was in the way.
test "no blue board is long enough to swing into another row" {
  for shelf in lessons[each(0..lessons.size)].start.shelves {
    tipped = shelf.fully_tipped()
    for x in 0..=800 {
      if tipped.spans(F64(x)) { expect tipped.surface_at(F64(x)).is_near(shelf.y, 199.0) }
    }
  }
}

// Each press is a wait and then a hold, in ticks. After the last, the charm stays on.
test "any game can be ended, and its count of jars is then final" (
  index: LessonIndex,
  presses: List<(u8, u8)>,
) {
  set_time_limit(120s)
  var game = copy lessons[index].start
  for (waited, held) in presses {
    for _ in 0..Int(waited) * 3 { game.tick(false) }
    for _ in 0..held { game.tick(true) }
    if game.ending() is not none { break }
  }

  deadline = game.ticks + 3600
  while game.ending() is none and game.ticks < deadline { game.tick(true) }
  (ending, jars) = (game.ending(), game.jars())
  expect ending is not none
  expect jars.whole + jars.broken == lessons[index].start.jars().whole

  for _ in 0..240 { game.tick(true) }
  expect game.ending() == ending and game.jars() == jars
}
