// The stars that the browser keeps. The lessons' and the quizzes' are kept apart.
import storage
import ./lessons/syllabus { lessons }
import ./play/gradebook { Gradebook }
import ./quizzes/quiz { number_at, position_of, quiz_count }
import ./session

live lesson_slot = storage.slot("report", Gradebook {})
live quiz_slot = storage.slot("quizzes", Gradebook {})

pub live of_lessons = @lesson_slot.value
pub live of_quizzes = @quiz_slot.value

// Each is the first that has no star, or the very first if all have one.
pub live lesson_to_do = @of_lessons.first_unfinished(lessons.size) else 0
pub live quiz_to_do = number_at(@of_quizzes.first_unfinished(quiz_count) else 0)

// This doesn't wait for the verdict, which a player may never see.
task save_at_ending {
  run while session.ending is not none

  stars = session.stars()
  if stars == 0 or session.attempt.is_demonstration() { return }
  match session.paper {
    :lesson(index) => @lesson_slot.change(it => it.record(index, stars))
    :quiz(number) => @quiz_slot.change(it => it.record(position_of(number), stars))
  }
}
