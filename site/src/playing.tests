// Helpers for the page's tests.
import test_tabs { BrowserTab, TestColor, becomes_true, css, open_blank_tab, open_tab, wait }
import ./quizzes/quiz { QuizNumber, quiz }

// Few frames make a test quick, and the game plays the same.
pub fn open_game(address: Str = "/") -> BrowserTab {
  tab = open_tab(address)
  tab.set_frame_rate(10)
  wait(200ms)
  tab
}

// Opens the game in a browser that has these stars saved.
pub fn open_with(lessons: Str? = none, quizzes: Str? = none) -> BrowserTab {
  tab = open_blank_tab()
  tab.store(:local, "report", lessons)
  tab.store(:local, "quizzes", quizzes)
  tab.visit("/")
  tab.set_frame_rate(10)
  tab
}

pub fn title(tab: BrowserTab) -> Text { tab.texts(css(".blackboard h2"))[0] }

pub fn length_shown(tab: BrowserTab) -> Text { tab.texts(css(".gauges .length dd"))[0] }

pub fn is_growing(tab: BrowserTab) -> Bool {
  wait(200ms)
  before = length_shown(tab)
  wait(300ms)
  length_shown(tab) != before
}

// The color at a point in the cupboard's millimeters. A test's window is 1280 by 800 pixels, and
// shows 1,310 mm from top to bottom, of which 135 are above the cupboard.
pub fn color_at(tab: BrowserTab, x: F64, y: F64) -> TestColor {
  scale = 800.0 / 1310.0
  tab.color_at(css("#scene"), 640.0 + (x - 400.0) * scale, (y + 135.0) * scale)
}

pub fn is_orange(color: TestColor) -> Bool { color.r > 180 and color.b < 110 and color.a == 255 }

pub fn choose(tab: BrowserTab, title: Str) {
  tab.click("Lessons")
  tab.click(css(".report button", showing: title))
}

pub fn choose_quiz(tab: BrowserTab, number: QuizNumber) {
  tab.press("l")
  tab.type("Quiz number", "{number}")
  tab.press("enter")
}

pub fn hold_for(tab: BrowserTab, time: Duration) {
  tab.key_down("space")
  wait(time)
  tab.key_up("space")
}

// The charm adds 4 mm in its first 400 ms, and then one every 25 ms.
pub fn grow_by(tab: BrowserTab, millimeters: Int, after: Duration) {
  tab.set_frame_rate(40)
  wait(after)
  hold_for(tab, 400ms + 25ms * (millimeters - 4))
  tab.set_frame_rate(10)
}

pub fn await_verdict(tab: BrowserTab) -> List<Text> {
  expect becomes_true(40s, () => tab.count(css(".verdict")) == 1)
  tab.texts(css(".verdict :is(h2, p)"))
}

// Plays a quiz's solution with the space bar, from a fresh start. The charm adds 4 mm in its first
// 400 ms, and then one every 25 ms.
pub fn win_quiz(tab: BrowserTab, number: QuizNumber) {
  tab.set_frame_rate(40)
  tab.press("r")
  var now = 0ms, length = 100
  for cue in quiz(number).solution {
    at = Duration.from_ms((cue.at * 1000.0).round().to_int_clamped())
    held = 400ms + 25ms * (cue.length - length - 4)
    wait(at - now)
    hold_for(tab, held)
    (now, length) = (at + held, cue.length)
  }

  tab.set_frame_rate(10)
  expect await_verdict(tab)[0] == "Splash!" and tab.count(css(".earned")) == 3
}
