// What's being played, and what the player is holding down.
import router
import storage
import ./lessons/attempt { Attempt }
import ./lessons/marks { Report, Stars, mark }
import ./lessons/syllabus { lessons }
import ./paper { Paper }
import ./quizzes/quiz { read_quiz_number }
import ./rules/cupboard { Ending }
import ./sound

// Each key or finger holds the charm by itself, so letting go of one doesn't end another's hold.
pub type Hold = key(Text) | pointer(Int)

// A dialog that's open over the game.
pub type Card = verdict(Ending) | syllabus

live saved = storage.slot("report", Report {})
pub live report = @saved.value

// The quizzes have a report of their own, in which quiz 1 has position 0.
live saved_quizzes = storage.slot("quizzes", Report {})
pub live quiz_report = @saved_quizzes.value

pub var paper: Paper = match read_quiz_number(router.query("quiz") else "") {
  some(number) => :quiz(number)
  none => :lesson(@report.first_unfinished(lessons.size) else 0)
}

pub live lesson = @paper.contents()
pub var attempt = Attempt(@lesson)
pub var card: Card? = none
pub var is_paused = false
var holds = Set<Hold>()

// These came too soon after a card closed, and will be holds if they're still down in time.
var early_presses = Set<Hold>()

pub live is_held = not @holds.is_empty()
live ending = @attempt.game.ending()

pub fn begin(chosen: Paper) {
  @paper = chosen
  @attempt = Attempt(@lesson)
  @card = none
  @is_paused = false
  end_holds()
  Window.focus("charm")
}

pub fn restart() { begin(@paper) }

pub fn demonstrate() {
  restart()
  @attempt = Attempt.demonstration(@lesson)
}

pub fn go_back() {
  claim never uses Storage
  claim never uses begin

  if not @attempt.go_back() { return }
  @card = none
  @is_paused = true
  end_holds()
}

pub fn toggle_pause() { @is_paused = not @is_paused }

pub fn show_syllabus() {
  @card = :syllabus
  end_holds()
}

pub fn close_card() { @card = none }

pub fn hold(source: Hold) {
  sound.wake()
  if @attempt.is_demonstration() { return restart() }
  @is_paused = false
  if @holds.is_empty() { @attempt.tap() }
  @holds.add(source)
}

// A card that closes at a click leaves the game under the second half of a double click.
pub action outwait_double_click() {
  restart if running

  await sleep(400ms)
}

pub action hold_when_ready(source: Hold) {
  overlap if running

  if outwait_double_click.running {
    @early_presses.add(source)
    await until not outwait_double_click.running
    if not @early_presses.swap_remove(source) { return }
  }

  hold(source)
}

pub fn release(source: Hold) {
  // A finger allows sound only as it lifts, even if something else has ended its hold.
  sound.wake()
  _ = @holds.swap_remove(source)
  _ = @early_presses.swap_remove(source)
}

fn end_holds() {
  @holds.clear()
  @early_presses.clear()
}

task play {
  run while not @is_paused and @card != :syllabus

  var last_frame = await Window.next_frame()
  loop {
    now = await Window.next_frame()

    // A hidden tab gets no frames, so a long gap counts as a short one.
    advance(min(now - last_frame, 100.0) / 1000.0)
    last_frame = now
  }
}

fn advance(seconds: F64) {
  length_before = @attempt.game.newt.length
  for event in @attempt.advance(seconds, @is_held) { sound.play_event(event) }
  if @attempt.game.newt.length > length_before { sound.play_growth(@attempt.game.newt.length) }
}

// The stars are saved at once, but the verdict waits until the splash has been enjoyed, and for any
// other card to close.
task conclude {
  run while @ending is not none

  stars = mark(@attempt.game, @lesson.par).stars()
  if stars > 0 and not @attempt.is_demonstration() { record(stars) }
  await sleep(1200ms)
  await until @card is none
  if @ending is some(ending) {
    @card = :verdict(ending)
    end_holds()
    if stars > 0 { sound.play_fanfare(stars) }
  }
}

fn record(stars: Stars) {
  match @paper {
    :lesson(index) => @saved.change(it => it.record(index, stars))
    :quiz(number) => @saved_quizzes.change(it => it.record(number - 1, stars))
  }
}

task keep_address {
  restart on @paper

  match @paper {
    :quiz(number) => router.replace("/?quiz={number}")
    :lesson(_) => if router.query("quiz") is not none { router.replace("/") }
  }
}

// A key that's let go in another window is never reported, and he'd go on growing.
task release_on_leaving {
  loop {
    await Window.wait_for(["blur", "visibilitychange"])
    end_holds()
  }
}
