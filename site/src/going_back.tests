import test_tabs { BrowserTab, css, wait }
import ./pixels { color_at, is_orange }
import ./playing {
  await_verdict, choose, choose_quiz, grow_by, hold_for, is_growing, length_shown, open_game, title,
}
import ./quizzes/quiz { quiz }
import ./rules/measures { length_text }

with test_tabs

fn has_gone_back(tab: BrowserTab) -> Bool {
  tab.count(css("dialog")) == 0
    and tab.texts(css(".banner, .remark")) == ["Paused", "Back he goes. Resume when you're ready."]
}

const too_long = "He's too long for his tank, so you'll have to restart."

// Whether he's drawn with his middle here. The top is row 0.
fn is_drawn_at(tab: BrowserTab, row: Int, x: F64) -> Bool {
  wait(100ms)
  is_orange(color_at(tab, x, 200.0 * F64(row) - 16.0))
}

// Plays A Weak Spot for 6 s, by when he has landed twice.
fn land_twice(tab: BrowserTab) {
  tab.press("r")
  grow_by(tab, 47, 1s)
  wait(3525ms)
}

test "after a slip in A Long Stride, he goes back a shelf and earns three stars" {
  set_time_limit(240s)
  tab = open_game()
  choose(tab, "A Long Stride")
  grow_by(tab, 30, 800ms)
  expect await_verdict(tab)[0] == "Plop." and length_shown(tab) == "13.0 cm"
  tab.click(css(".verdict button", text: "Back"))
  wait(2s)
  expect has_gone_back(tab) and is_drawn_at(tab, 1, 190.0)
  expect tab.count(css(".stage li", showing: "Board")) == 0

  tab.click("Resume")
  expect await_verdict(tab)[0] == "Plop."
  tab.press("b")
  expect has_gone_back(tab) and is_drawn_at(tab, 1, 190.0)
  tab.click("Resume")
  grow_by(tab, 54, 700ms)
  expect await_verdict(tab)[..2] == ["Splash!", "He's home, at 18.4 cm and 623 g."]
  expect tab.stored(:local, "report") == `{"best":[[5,3]]}`

  tab.press("b")
  expect tab.is_visible("Splash!") and tab.count(css(".verdict button", text: "Back")) == 0
  tab.press("escape")
  tab.press("b")
  expect tab.is_disabled("Back") and not tab.is_visible("Paused")
}

test "each press goes back one more landing, by the key or the button, and on the report too" {
  set_time_limit(240s)
  tab = open_game()
  land_twice(tab)
  tab.press("b")
  expect has_gone_back(tab) and is_drawn_at(tab, 2, 660.0)
  tab.press("l")
  tab.press("b")
  expect has_gone_back(tab) and is_drawn_at(tab, 1, 415.0) and not is_drawn_at(tab, 2, 660.0)
  tab.click("Resume")
  wait(3s)
  tab.click("Back")
  expect is_drawn_at(tab, 2, 660.0)
  tab.press("enter")
  expect is_drawn_at(tab, 1, 415.0)

  // The focus is still on Back when the splash disables it, and the keys go on working.
  tab.press("p")
  wait(5600ms)
  expect tab.is_disabled("Back") and tab.stored(:local, "report") == `{"best":[[0,3]]}`
  tab.press("r")
  expect tab.is_enabled("Back") and length_shown(tab) == "10.0 cm"
}

test "choosing a quiz forgets the landings, and Back stays in that quiz" {
  set_time_limit(240s)
  tab = open_game()
  land_twice(tab)
  choose_quiz(tab, 21)
  labels = tab.texts(css(".stage li"))
  wait(5s)
  for _ in 0..2 {
    tab.press("b")
    expect has_gone_back(tab) and is_drawn_at(tab, 0, quiz(21).start.walker.body.x)
    expect title(tab) == "Pop Quiz 21" and tab.address() == "/?quiz=21"
    expect tab.texts(css(".stage li")) == labels
  }
}

test "Restart, Show me and choosing a lesson each forget the landings" {
  set_time_limit(240s)
  tab = open_game()
  land_twice(tab)
  match each("restart", "show me", "lesson") {
    "restart" => tab.press("r")
    "show me" => {
      tab.press("s")
      wait(3s)
      tab.press("space")
    }
    else => choose(tab, "A Weak Spot")
  }

  tab.press("b")
  expect has_gone_back(tab) and length_shown(tab) == "10.0 cm"
  expect tab.texts(css(".stage li")) == ["Board: 0 of 300 g", "Tank: fits 34 cm"]
}

test "Back does nothing during Show me" {
  set_time_limit(240s)
  tab = open_game()
  choose(tab, "The Final Exam")
  tab.click("Show me")
  wait(6s)
  tab.press("b")
  expect tab.is_disabled("Back") and tab.texts(css(".banner")) == ["Teacher's turn"]
  expect await_verdict(tab)[0] == "Splash!" and tab.stored(:local, "report") is none
}

test "typing b in the quiz box leaves the report open, and him where he is" {
  set_time_limit(240s)
  tab = open_game()
  wait(2s)
  tab.click("Lessons")
  tab.press_in("Quiz number", "b")
  expect tab.is_visible("Your report") and tab.value("Quiz number") == "b"
  expect tab.texts(css(".stage li"))[0] == "Board: 100 of 300 g"
}

test "Back ends a hold and puts out the wand, and the charm then goes on from his length" {
  set_time_limit(240s)
  tab = open_game()
  tab.key_down("space")
  wait(1s)
  expect color_at(tab, -70.0, 900.0).a > 100
  tab.press("b")
  tab.key_repeat("space")
  wait(200ms)
  expect has_gone_back(tab) and color_at(tab, -70.0, 900.0).a == 0
  tab.press("p")
  expect not is_growing(tab) and length_shown(tab) == "12.8 cm"

  tab.key_up("space")
  tab.press("b")
  tab.press("space")
  expect not is_growing(tab) and length_shown(tab) == "12.9 cm" and not tab.is_visible("Paused")
}

test "Back from a Wedged verdict doesn't shrink him" {
  set_time_limit(240s)
  tab = open_game()
  choose(tab, "Avalanche")
  hold_for(tab, 4s)
  expect await_verdict(tab)[0] == "Wedged!"
  length = length_shown(tab)
  tab.press("b")
  expect tab.count(css("dialog")) == 0 and length_shown(tab) == length
  expect tab.texts(css(".banner, .remark")) == ["Paused", too_long]
  for _ in 0..4 { tab.press("b") }
  expect length_shown(tab) == length and tab.texts(css(".stage li"))[0] == "Board: 400 of 600 g"
}

test "Back just after he hits the floor stops the verdict that was on its way" {
  set_time_limit(240s)
  tab = open_game()
  choose(tab, "A Long Stride")
  grow_by(tab, 30, 800ms)
  wait(5400ms)
  expect is_orange(color_at(tab, 330.0, 1128.0)) and tab.count(css("dialog")) == 0
  tab.press("b")
  wait(2s)
  expect has_gone_back(tab)
}

test "a worse game with Back doesn't lower a saved star" {
  set_time_limit(240s)
  tab = open_game()
  tab.store(:local, "report", `{"best":[[0,3]]}`)
  hold_for(tab, 3s)
  tab.press("b")
  tab.press("p")
  expect await_verdict(tab)[0] == "Splash!" and tab.count(css(".earned")) == 2
  expect tab.stored(:local, "report") == `{"best":[[0,3]]}`
}

test "a verdict offers Back, and its remark says to resume, only while he fits the tank" {
  set_time_limit(240s)
  (lesson, length, headline, fits) = each(
    ("Tread Lightly", 280, "Plop.", true),
    ("Tread Lightly", 281, "Plop.", false),
    ("Avalanche", 248, "Wedged!", false),
  )

  tab = open_game()
  choose(tab, lesson)
  grow_by(tab, length - 100, 0ms)
  expect await_verdict(tab)[0] == headline and length_shown(tab) == length_text(length)
  if fits {
    tab.click(css(".verdict button", text: "Back"))
    expect has_gone_back(tab)
  } else {
    expect tab.texts(css(".verdict button")) == ["Show me how", "Try again"]
    tab.press("escape")
    tab.click("Back")
    expect tab.texts(css(".banner, .remark")) == ["Paused", too_long]
  }
}

test "the remark after Back lasts as long as the pause, and no longer" {
  set_time_limit(240s)
  tab = open_game()
  land_twice(tab)
  tab.press("b")
  wait(5s)
  expect has_gone_back(tab)
  tab.click("Resume")
  wait(200ms)
  expect tab.texts(css(".remark"))
    == ["Hold Space, the button or the cupboard. A tap adds a millimeter."]
  expect await_verdict(tab)[0] == "Splash!" and tab.count(css(".earned")) == 3
}
