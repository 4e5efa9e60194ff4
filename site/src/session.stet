// What's being played.
import router
import storage
import ./charm
import ./lessons/attempt { Attempt }
import ./lessons/marks { Report, Stars, mark }
import ./lessons/syllabus { lessons }
import ./paper { Paper }
import ./quizzes/quiz { read_quiz_number }
import ./rules/cupboard { Ending }
import ./sound

// A dialog that's open over the game.
pub type Card = verdict(Ending) | syllabus

live saved = storage.slot("report", Report {})
pub live report = @saved.value

// The quizzes have a report of their own, in which quiz 1 has position 0.
live saved_quizzes = storage.slot("quizzes", Report {})
pub live quiz_report = @saved_quizzes.value

pub var paper: Paper = match read_quiz_number(router.query("quiz") else "") {
  some(number) => :quiz(number)
  none => :lesson(@report.first_unfinished(lessons.size) else 0)
}

pub live lesson = @paper.contents()
pub var attempt = Attempt(@lesson)
pub var card: Card? = none
pub var is_paused = false

live ending = @attempt.game.ending()

pub fn begin(chosen: Paper) {
  @paper = chosen
  @attempt = Attempt(@lesson)
  @card = none
  @is_paused = false
  charm.end_holds()
  Window.focus("charm")
}

pub fn restart() { begin(@paper) }

pub fn demonstrate() {
  restart()
  @attempt = Attempt.demonstration(@lesson)
}

pub fn go_back() {
  claim never uses Storage
  claim never uses begin

  if not @attempt.go_back() { return }
  @card = none
  @is_paused = true
  charm.end_holds()
}

pub fn tap() { @attempt.tap() }

pub fn resume() { @is_paused = false }

pub fn toggle_pause() { @is_paused = not @is_paused }

pub fn show_syllabus() {
  @card = :syllabus
  charm.end_holds()
}

pub fn close_card() { @card = none }

task play {
  run while not @is_paused and @card != :syllabus

  var last_frame = await Window.next_frame()
  loop {
    now = await Window.next_frame()

    // A hidden tab gets no frames, so a long gap counts as a short one.
    advance(min(now - last_frame, 100.0) / 1000.0)
    last_frame = now
  }
}

fn advance(seconds: F64) {
  length_before = @attempt.game.newt.length
  for event in @attempt.advance(seconds, charm.is_held) { sound.play_event(event) }
  if @attempt.game.newt.length > length_before { sound.play_growth(@attempt.game.newt.length) }
}

// The stars are saved at once, but the verdict waits until the splash has been enjoyed, and for any
// other card to close.
task conclude {
  run while @ending is not none

  stars = mark(@attempt.game, @lesson.par).stars()
  if stars > 0 and not @attempt.is_demonstration() { record(stars) }
  await sleep(1200ms)
  await until @card is none
  if @ending is some(ending) {
    @card = :verdict(ending)
    charm.end_holds()
    if stars > 0 { sound.play_fanfare(stars) }
  }
}

fn record(stars: Stars) {
  match @paper {
    :lesson(index) => @saved.change(it => it.record(index, stars))
    :quiz(number) => @saved_quizzes.change(it => it.record(number - 1, stars))
  }
}

task keep_address {
  restart on @paper

  match @paper {
    :quiz(number) => router.replace("/?quiz={number}")
    :lesson(_) => if router.query("quiz") is not none { router.replace("/") }
  }
}
