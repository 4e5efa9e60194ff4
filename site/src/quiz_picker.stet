// The part of the report that's about the quizzes.
import ./quizzes/quiz { quiz_count, read_quiz_number }
import ./saved_stars
import ./session

pub view QuizPicker() {
  var typed = ""
  var is_refused = false
  live book = saved_stars.of_quizzes

  fn open_typed() {
    match read_quiz_number(@typed) {
      some(number) => session.begin(:quiz(number))
      none => @is_refused = true
    }
  }

  <section class="quizzes" aria-label="Pop quizzes">
    <p>"Quizzes passed: {@book.passed(quiz_count)}. Quiz stars: {@book.total(quiz_count)}."</p>
    <div class="row">
      <button
        class="primary"
        autofocus={session.paper is :quiz(_)}
        on.click={session.begin(:quiz(saved_stars.quiz_to_do))}
      >
        "Pop Quiz {saved_stars.quiz_to_do}"
      </button>
      <form class="row" on.submit={open_typed()}>
        <input
          inputmode="numeric"
          autocomplete="off"
          aria-label="Quiz number"
          aria-invalid={@is_refused}
          placeholder="1 to {quiz_count}"
          value={edit @typed}
          on.input={@is_refused = false}
        />
        // A submit would come after the card had heard the click, and seen nothing close.
        <button type="button" on.click={open_typed()}>"Go"</button>
      </form>
    </div>
    <p class="refusal" role="alert">
      if @is_refused { "Choose a quiz from 1 to {quiz_count}." }
    </p>
  </section>
}
