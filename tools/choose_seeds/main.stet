// Prints site/src/quizzes/seeds.txt, by trying each seed in turn. Players pass quizzes on by
// number, so replace that file only if the quizzes are meant to change.
import parallel
import /site/src/draw/guessed_width { guessed_width }
import /site/src/draw/plates { Plate, label_plates, weight_plates }
import /site/src/play/labels { labels_of }
import /site/src/play/marks { mark }
import /site/src/play/puzzle { Puzzle }
import /site/src/quizzes/draft { Draft, draft }
import /site/src/quizzes/quiz { quiz_count }
import /site/src/quizzes/review { review }
import /site/src/quizzes/standards {
  Grade, fault_in, grade_of, is_won_by_one_hold, is_won_when_off,
}
import /site/src/quizzes/step { Step }
import /site/src/rules/cupboard { Cupboard }

const batch_size = 4096
const most_of_one_route = 16

fn main() {
  var chosen = List<Draft>(), first_seed = 0
  while chosen.size < quiz_count {
    grade = grade_of(chosen.size + 1)
    for offset, found in parallel.filled_by(batch_size, it => candidate(first_seed + it, grade)) {
      if chosen.size == quiz_count or grade_of(chosen.size + 1) != grade { break }
      if found is some(it) and adds_variety(it, chosen) {
        chosen.push(it)
        Console.print("{first_seed + offset}")
      }
    }

    first_seed += batch_size
  }
}

// This asks a little more than the standards do, since a player's timing is never exact.
fn candidate(seed: Int, grade: Grade) -> Draft? {
  it = draft(seed, "") catch _ { return none }
  is_gentle = it.route.size == grade.kinds and it.quiz.solution.size <= grade.holds + 1
  is_good = it.route.size >= grade.kinds
    and (is_gentle or grade == :hard)
    and fault_in(it.quiz, grade) is none
    and review(it.quiz).route == it.route
    and needs_every_hold(it.quiz)
    and [-0.2, 0.2].all(lateness => is_won_when_off(it.quiz, lateness, 3))
    and reads_well_on_a_phone(it.quiz.start)
    and (grade == :easy or not [0.0, 0.3].any(at => is_won_by_one_hold(it.quiz, at: at)))
  if is_good { it } else { none }
}

// Neighbors differ in which kinds of step they take, and not just in their order.
fn adds_variety(next: Draft, chosen: [Draft]) -> Bool {
  last = chosen.last() else return true
  Step.all.any(step => next.route.has(step) != last.route.has(step))
    and chosen.count(it => it.route == next.route) < most_of_one_route
    and chosen.all(it => it.quiz.start.shelves != next.quiz.start.shelves)
}

fn needs_every_hold(quiz: Puzzle) -> Bool {
  quiz.solution.all(left_out => {
    mark(quiz.played(quiz.solution.filter(cue => cue != left_out), 60), quiz.par).stars() < 3
  })
}

fn reads_well_on_a_phone(start: Cupboard) -> Bool {
  [32.0, 38.0, 44.0].all(font => [0.42, 0.46, 0.5].all(breadth => reads_well(start, font, breadth)))
}

// No plate has to stray from what it's about, or covers a blue board's pin.
fn reads_well(start: Cupboard, font: F64, breadth: F64) -> Bool {
  labels = labels_of(start)
  plates = label_plates(labels, font, (text, size) => guessed_width(text, size, breadth))
  pins = start.shelves.filter_map(shelf => {
    shelf.pivot.map(pivot => Plate { x: pivot.x, y: shelf.y + 33.0, width: 16.0, font: 6.0 })
  })

  for index, plate in plates {
    label = labels[index]
    is_near = plate.x.is_near(label.x, plate.width / 4.0) and plate.top().is_near(label.y, 45.0)
    if not is_near or pins.any(pin => plate.covers(pin)) { return false }
  }

  weight_plates(start, plates, font, (text, size) => guessed_width(text, size, breadth)).all(it => {
    it.plate.x == it.thing.body.x and it.plate.y < it.thing.body.y
  })
}
