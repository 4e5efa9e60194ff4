// The page's address names the quiz that's open, so that it can be passed on.
import router
import ./paper { Paper }
import ./quizzes/quiz { read_quiz_number }
import ./session

pub fn paper_named() -> Paper? { :quiz(try read_quiz_number(try router.query("quiz"))) }

task keep_up_to_date {
  restart on session.paper

  match session.paper {
    :quiz(number) => router.replace("/?quiz={number}")
    :lesson(_) => if router.query("quiz") is not none { router.replace("/") }
  }
}
