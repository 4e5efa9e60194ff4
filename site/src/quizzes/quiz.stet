import ../play/puzzle { Puzzle }
import ./draft { draft }

pub const quiz_count = 999
pub type QuizNumber = Int where 1 <= it <= quiz_count

// The seeds and the saved stars go by position, which counts from 0.
pub fn position_of(number: QuizNumber) -> Int { number - 1 }
pub fn number_at(position: Int) -> QuizNumber { position + 1 }

// Finding a seed whose draft is good enough takes far too long for a page, so tools/choose_seeds
// found them. Line 37 is for quiz 37.
const seed_lines: Str = embed "seeds.txt"
const seeds = seed_lines.lines().map(line => line.to_int() else panic("a seed isn't a number"))

pub fn quiz(number: QuizNumber) -> Puzzle {
  chosen = draft(seeds[position_of(number)], "Pop Quiz {number}") catch _ {
    panic("a quiz's seed has no draft")
  }

  chosen.quiz
}

// Reads what was typed, or what's in the address.
pub fn read_quiz_number(text: Str) -> QuizNumber? {
  QuizNumber.of(try text.trim().parse_digits(10))
}

pub proof fn every_number_reads_back(number: Int) {
  claim if 1 <= number <= 999 {
    read_quiz_number("{number}") is some(it) and it == number
  } else {
    read_quiz_number("{number}") is none
  }
}
