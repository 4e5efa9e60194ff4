// A paper says which lesson or quiz is meant.
import ./lessons/syllabus { lessons }
import ./play/puzzle { Puzzle }
import ./quizzes/quiz { QuizNumber, quiz, quiz_count }

pub type Paper = lesson(index: Int) | quiz(QuizNumber)

pub fn Paper.puzzle(self) -> Puzzle {
  match self {
    :lesson(index) => lessons[index]
    :quiz(number) => quiz(number)
  }
}

// The lessons don't run on into the quizzes.
pub fn Paper.next(self) -> Paper? {
  match self {
    :lesson(index) if index + 1 < lessons.size => :lesson(index + 1)
    :quiz(number) if number < quiz_count => :quiz(number + 1)
    else => none
  }
}

expect Paper.lesson(10).next() == :lesson(11) and Paper.lesson(11).next() is none
expect Paper.quiz(998).next() == :quiz(999) and Paper.quiz(999).next() is none
