import ../lessons/first_term { between_the_jars, long_stride, weak_spot }
import ../lessons/second_term { avalanche, final_exam }
import ../lessons/syllabus { lessons }
import ../rules/body { Body }
import ../rules/shelf { Pivot }

const exam = final_exam()

fn exam_with(shelves: [Shelf], things: [Thing]) -> Puzzle {
  old_start = exam.start
  start = Cupboard(
    old_start.walker,
    old_start.shelves + shelves,
    old_start.things + things,
    old_start.tank,
  )
  Puzzle { ..exam, start }
}

fn book_on(shelf: Int, x: F64) -> Thing {
  Thing(:book, 400, :back, Body { x, y: exam.start.shelves[shelf].y, place: :shelf(shelf) })
}

test grade_of {
  5   => :easy
  6   => :middling
  20  => :middling
  21  => :hard
  999 => :hard
}

test "The Final Exam is hard enough, and earlier lessons aren't" {
  expect fault_in(exam, :hard) is none
  expect fault_in(Puzzle { ..between_the_jars(), par: 200 }, :middling) is none
  expect fault_in(weak_spot(), :easy) == :too_few_kinds
  expect fault_in(between_the_jars(), :hard) == :too_few_kinds
  expect fault_in(long_stride(), :easy) is none
    and fault_in(long_stride(), :middling) == :risks_no_jar
  at_once = Puzzle { ..long_stride(), solution: [Cue { at: 0.2, length: 184 }] }
  expect fault_in(at_once, :middling) == :too_few_holds
}

test "par has to be from 3 mm to 1 cm above where the demonstration finishes" {
  expect fault_in(Puzzle { ..exam, par: each(228, 235) }, :hard) is none
  expect fault_in(Puzzle { ..exam, par: 227 }, :hard) == :unfair
  expect fault_in(Puzzle { ..exam, par: 236 }, :hard) == :loose_par
}

test "an untidy cupboard is refused" {
  expect fault_in(avalanche(), :easy) == :bare
  expect fault_in(exam_with([Shelf(100.0, 271.0, 800.0, 500)], []), :hard) == :overlapping
  expect fault_in(exam_with([Shelf(100.0, 270.0, 800.0, 500)], []), :hard) is none
  expect fault_in(exam_with([], [book_on(3, each(40.0, 340.0))]), :hard) == :overlapping
}

test "a blue board mustn't reach the next row, or the jars on it" {
  pivot = Pivot { x: 500.0, dips: :right, balances: 100 }
  expect swings_too_far(Shelf(420.0, 760.0, 400.0, 5000, pivot: pivot), exam.start)
  expect not swings_too_far(Shelf(420.0, 660.0, 400.0, 5000, pivot: pivot), exam.start)
  expect swings_too_far(
    Shelf(0.0, 500.0, 800.0, 5000, pivot: Pivot { ..pivot, x: 80.0 }),
    exam.start,
  )
}

test "a board that cracks by itself is refused" {
  weak = Shelf(0.0, 120.0, 800.0, 300)
  book =
    Thing(:book, 400, :back, Body { x: 60.0, y: 800.0, place: :shelf(exam.start.shelves.size) })
  expect fault_in(exam_with([weak], [book]), :hard) == :gives_by_itself
}

test "one hold wins a lesson just when playing each length for a minute finds that it does" {
  set_time_limit(120s)
  lesson = lessons[each(0..lessons.size)]
  var is_won = false
  for length in 101..=240 {
    game = lesson.played([Cue { at: 0.0, length }], 65)
    is_won = is_won or mark(game, lesson.par).stars() == 3
  }

  expect is_won_by_one_hold(lesson) == is_won
}
