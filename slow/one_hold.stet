// Checks that no single hold from the very start earns three stars in any quiz from 6 on. It's too
// slow for the gate: stet build slow/one_hold.stet -o tmp/one_hold && tmp/one_hold
import parallel
import /site/src/play/marks { mark }
import /site/src/play/puzzle { Cue }
import /site/src/quizzes/quiz { QuizNumber, quiz, quiz_count }

// This takes none of the short cuts that the search for seeds does. The longest hold takes 8 s.
fn winning_length(number: QuizNumber) -> Int? {
  it = quiz(number)
  for length in 101..=400 {
    if mark(it.played([Cue { at: 0.0, length }], 68), it.par).stars() == 3 { return length }
  }

  none
}

fn main() -> u8 {
  found = parallel.filled_by(quiz_count - 5, index => winning_length(index + 6))
  for index, it in found {
    if it is some(length) {
      Console.print("A hold to {length} mm wins quiz {index + 6}.")
    }
  }

  if found.any(it => it is not none) { return 1 }
  Console.print("No single hold wins any of {found.size} quizzes.")
  0
}
