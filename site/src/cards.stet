// The two dialogs that open over the game: the verdict on a game, and the report, which lists the
// lessons.
import icons { Icon }
import widgets/dialog
import ./charm
import ./double_click
import ./lessons/syllabus { lessons }
import ./play/marks { Stars, mark }
import ./quiz_picker { QuizPicker }
import ./rules/cupboard { Cupboard, Ending }
import ./rules/measures { length_text, short_length_text, weight_text }
import ./saved_stars
import ./session
import ./sound
import ./toolbar

pub type Card = verdict(Ending) | report

pub var open_card: Card? = none

fn open(card: Card) {
  @open_card = card
  charm.end_holds()
}

pub fn show_report() { open(:report) }

pub fn close() { @open_card = none }

// The verdict waits until the splash has been enjoyed, and for any other card to close.
task give_verdict {
  run while session.ending is not none

  await sleep(1200ms)
  await until @open_card is none
  ending = session.ending else return
  open(:verdict(ending))
  if session.stars() > 0 { sound.play_fanfare(session.stars()) }
}

table headline(ending: Ending) -> Str {
  :splash => "Splash!"
  :wedged => "Wedged!"
  :missed => "Plop."
}

fn account(game: Cupboard, ending: Ending) -> Text {
  (length, weight) = (length_text(game.newt.length), weight_text(game.newt.weight()))
  match ending {
    :splash => "He's home, at {length} and {weight}."
    :wedged => "He's {length} long, and his tank only fits {short_length_text(game.tank.fits())}."
    :missed => "He missed the tank. He's unhurt, but deeply offended."
  }
}

// A key that's pressed in a dialog never reaches the page's own handler.
fn press_on_card(event: KeyEvent) {
  // The charm's key may still be held when a card opens, and its repeats mustn't press a button.
  if event.repeat and event.key is " " | "Enter" { event.prevent_default() }
  toolbar.press_shortcut(event)
}

pub view Verdict(ending: Ending) {
  live game = session.attempt.game
  live has_passed = ending == :splash and not session.attempt.is_demonstration()

  <dialog.AlertDialog
    class="verdict"
    aria-label="The verdict"
    on.close={close()}
    on.click={double_click.hear_click(event, @open_card != :verdict(ending))}
    on.keydown={press_on_card(event)}
  >
    <h2>{headline(ending)}</h2>
    <p>{account(@game, ending)}</p>
    <p>"Jars: {@game.jars().whole} whole, {@game.jars().broken} broken."</p>
    if @has_passed { <MarkList game={@game}/> }
    <footer>
      if ending != :splash {
        <button on.click={session.demonstrate()}>"Show me how"</button>
        if not @game.has_outgrown_tank() { <button on.click={session.go_back()}>"Back"</button> }
      }
      <button
        class.primary={not @has_passed}
        autofocus={not @has_passed}
        on.click={session.restart()}
      >
        if session.attempt.is_demonstration() { "Your turn" } else { "Try again" }
      </button>
      if @has_passed and session.paper.next() is some(next) {
        <button class="primary" autofocus on.click={session.begin(next)}>
          if next is :quiz(_) { "Next quiz" } else { "Next lesson" }
        </button>
      } else if @has_passed {
        <button class="primary" autofocus on.click={show_report()}>"See your report"</button>
      }
    </footer>
  </dialog.AlertDialog>
}

view MarkList(game: Cupboard) {
  marks = mark(game, session.puzzle.par)

  <ul class="marks">
    <Mark is_earned={marks.is_home} text="Back in his tank"/>
    <Mark is_earned={marks.has_spared_jars} text="No jar broken"/>
    <Mark is_earned={marks.is_within_par} text="{short_length_text(session.puzzle.par)} or less"/>
  </ul>
}

view Mark(is_earned: Bool, text: Str) {
  <li class.earned={is_earned}>
    <span role="img" aria-label={if is_earned { "Earned" } else { "Missed" }}>
      <Icon name={icons.star}/>
    </span>
    {text}
  </li>
}

pub view Report() {
  <dialog.Dialog
    class="report"
    aria-label="Choose a lesson"
    on.close={close()}
    on.click={double_click.hear_click(event, @open_card != :report)}
    on.keydown={press_on_card(event)}
  >
    <h2>"Your report"</h2>
    <p>"{saved_stars.of_lessons.total(lessons.size)} of {3 * lessons.size} stars"</p>
    <ol>
      for index, lesson in lessons key index {
        is_current = session.paper == :lesson(index)
        <li>
          <button
            class.current={is_current}
            autofocus={is_current}
            on.click={session.begin(:lesson(index))}
          >
            <span>"{index + 1}. {lesson.title}"</span>
            <StarRow stars={saved_stars.of_lessons.stars(index)}/>
          </button>
        </li>
      }
    </ol>
    <QuizPicker/>
    <footer><button on.click={close()}>"Back to the newt"</button></footer>
  </dialog.Dialog>
}

view StarRow(stars: Stars) {
  <span class="stars" role="img" aria-label="{stars} of 3 stars">
    {"★".repeat(stars) + "☆".repeat(3 - stars)}
  </span>
}
