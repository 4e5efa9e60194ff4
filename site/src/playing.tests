// Helpers for the page's tests.
import test_tabs { BrowserTab, becomes_true, css, open_blank_tab, open_tab, wait }
import ./quizzes/quiz { QuizNumber, quiz }

// Few frames make a test quick, and the game plays the same.
pub fn open_game(address: Str = "/") -> BrowserTab {
  tab = open_tab(address)
  tab.set_frame_rate(10)
  wait(200ms)
  tab
}

// Opens the game in a browser that has these stars saved.
pub fn open_with(lessons: Str? = none, quizzes: Str? = none) -> BrowserTab {
  tab = open_blank_tab()
  tab.store(:local, "report", lessons)
  tab.store(:local, "quizzes", quizzes)
  tab.visit("/")
  tab.set_frame_rate(10)
  tab
}

pub fn title(tab: BrowserTab) -> Text { tab.texts(css(".blackboard h2"))[0] }

pub fn length_shown(tab: BrowserTab) -> Text { tab.texts(css(".gauges .length dd"))[0] }

pub fn is_growing(tab: BrowserTab) -> Bool {
  wait(200ms)
  before = length_shown(tab)
  wait(300ms)
  length_shown(tab) != before
}

pub fn choose(tab: BrowserTab, title: Str) {
  tab.click("Lessons")
  tab.click(css(".report button", showing: title))
}

pub fn choose_quiz(tab: BrowserTab, number: QuizNumber) {
  tab.press("l")
  tab.type("Quiz number", "{number}")
  tab.press("enter")
}

pub fn hold_for(tab: BrowserTab, time: Duration) {
  tab.key_down("space")
  wait(time)
  tab.key_up("space")
}

// The charm adds 4 mm in its first 400 ms, and then one every 25 ms.
fn time_to_grow(millimeters: Int) -> Duration { 400ms + 25ms * (millimeters - 4) }

pub fn grow_by(tab: BrowserTab, millimeters: Int, after: Duration) {
  tab.set_frame_rate(40)
  wait(after)
  hold_for(tab, time_to_grow(millimeters))
  tab.set_frame_rate(10)
}

// Starts Avalanche and grows him to 18.8 cm, which earns three stars if he's then left alone.
pub fn set_off_avalanche(tab: BrowserTab) {
  choose(tab, "Avalanche")
  hold_for(tab, time_to_grow(88))
}

// This long after that, the game has ended and its verdict has yet to open.
pub const time_to_finish_avalanche = 3700ms

pub fn await_verdict(tab: BrowserTab) -> List<Text> {
  expect becomes_true(40s, () => tab.count(css(".verdict")) == 1)
  tab.texts(css(".verdict :is(h2, p)"))
}

// Plays a quiz's solution with the space bar, from a fresh start.
pub fn win_quiz(tab: BrowserTab, number: QuizNumber) {
  tab.set_frame_rate(40)
  tab.press("r")
  var now = 0ms, length = 100
  for cue in quiz(number).solution {
    at = Duration.from_ms((cue.at * 1000.0).round().to_int_clamped())
    held = time_to_grow(cue.length - length)
    wait(at - now)
    hold_for(tab, held)
    (now, length) = (at + held, cue.length)
  }

  tab.set_frame_rate(10)
  expect await_verdict(tab)[0] == "Splash!" and tab.count(css(".earned")) == 3
}
