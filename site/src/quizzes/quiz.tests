import codec
import sha256 { Sha256 }
import ../play/attempt { Attempt }
import ../play/labels { labels_of }
import ../play/marks { mark }
import ../play/puzzle { Cue }
import ./review { review }
import ./standards { fault_in, grade_of }
import ./step { Step }

expect seeds.size == quiz_count

// Drafts are laid out by playing, so even a change to the rules can move their boards.
test "each number gives the cupboard that it always has" {
  set_time_limit(240s)
  var hash = Sha256()
  for number in 1..=999 {
    it = quiz(number)
    hash.add("{it.par} {it.start.walker.body.x} {it.start.walker.facing.name};")
    for label in labels_of(it.start) { hash.add("{label.text} {label.x} {label.y};") }
    for shelf in it.start.shelves {
      hash.add("{shelf.left} {shelf.right} {shelf.y} {shelf.pivot?.x else 0.0};")
    }

    for thing in it.start.things {
      hash.add(
        "{thing.kind.name} {thing.grams} {thing.body.x} {thing.body.y} {thing.lane == :back};"
      )
    }
  }

  expect codec.hex(hash.digest()[..8]) == "7912adbec5ff9d4c"
}

test "every quiz is tidy, fair and hard enough for its number" {
  set_time_limit(600s)
  first = 1 + 111 * each(0..9)
  for number in first..first + 111 {
    expect (number, fault_in(quiz(number), grade_of(number))) == (number, none)
  }
}

test "every quiz's demonstration earns three stars within 45 seconds" {
  set_time_limit(600s)
  for number in 1..=999 {
    it = quiz(number)
    var attempt = Attempt.demonstration(it)
    for _ in 0..45 {
      if attempt.game.ending() is none { _ = attempt.advance(1.0, false) }
      expect attempt.remark != :stuck
    }

    expect (number, mark(attempt.game, it.par).stars()) == (number, 3)
  }
}

test "the quizzes are varied, and each one's brief gives its route" {
  set_time_limit(600s)
  quizzes = List.filled_by(999, index => quiz(index + 1))
  routes = quizzes.map(it => review(it).route)
  for index, it in quizzes {
    expect quizzes[..index].all(other => other.start.shelves != it.start.shelves)
    expect index == 0 or routes[index] != routes[index - 1]
    expect it.brief.ends_with("to {routes[index].map(step => step.name).join(", ")} and splash.")
  }

  expect Set.of(routes).size >= 50
  for step in Step.all { expect routes.count(route => route.has(step)) >= 150 }
}

test "the quizzes get harder after 5 and 20, and aren't won by doing nothing or by holding on" {
  (number, kinds, holds) = each((5, 2, 1), (6, 3, 2), (20, 3, 2), (21, 4, 3), (999, 4, 3))
  it = quiz(number)
  expect review(it).route.size >= kinds and review(it).holds >= holds

  var idle = Attempt(it), held = Attempt(it)
  for _ in 0..60 {
    expect idle.advance(1.0, false).all(event => event is :turned(_))
    expect idle.game.walker.body.y == 0.0 and idle.remark != :stuck
  }

  _ = held.advance(60.0, true)
  expect held.game.ending() is some(:wedged | :missed)
}

// slow/one_hold.stet tries all of the quizzes.
test "no single hold from the very start earns three stars" {
  set_time_limit(240s)
  it = quiz(each(6, 21, 999))
  for length in 101..=400 {
    expect mark(it.played([Cue { at: 0.0, length }], 68), it.par).stars() < 3
  }
}

test read_quiz_number {
  "1"     => 1
  "999"   => 999
  " 037 " => 37
}

test "anything but a whole number from 1 to 999 isn't a quiz" {
  text = each("0", "1000", "-3", "2.5", "", " ", "3 7", "1e2", "37x", "18446744073709551653")
  expect read_quiz_number(text) is none
}
