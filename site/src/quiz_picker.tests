import test_tabs { css, open_tab }
import ./playing {
  await_verdict, choose_quiz, hold_for, is_growing, length_shown, open_game, open_with,
  set_off_avalanche, title, win_quiz,
}

with test_tabs

test "the lessons' stars are kept, and each quiz's best game is counted apart from them" {
  set_time_limit(600s)
  tab = open_with(lessons: `{"best":[[0,3],[1,2]]}`)
  expect title(tab) == "3. Between the Jars"
  tab.click("Lessons")
  expect tab.is_visible("5 of 36 stars") and tab.is_visible("Quizzes passed: 0. Quiz stars: 0.")
  tab.click("Pop Quiz 1")
  expect title(tab) == "Pop Quiz 1" and tab.address() == "/?quiz=1"

  tab.click("Show me")
  expect await_verdict(tab)[0] == "Splash!" and tab.texts(css(".verdict button")) == ["Your turn"]
  tab.press("l")
  expect tab.is_visible("Quizzes passed: 0. Quiz stars: 0.")

  win_quiz(tab, 1)
  tab.click("Next quiz")
  expect title(tab) == "Pop Quiz 2" and tab.address() == "/?quiz=2"
  choose_quiz(tab, 3)
  win_quiz(tab, 3)
  choose_quiz(tab, 1)
  tab.key_down("space")
  expect await_verdict(tab)[0] is "Wedged!" | "Plop."
  tab.key_up("space")

  tab.reload()
  expect title(tab) == "Pop Quiz 1"
  tab.click("Lessons")
  expect tab.is_visible("5 of 36 stars") and tab.is_visible("Quizzes passed: 2. Quiz stars: 6.")
  expect tab.texts(css(".stars"))[..3] == ["★★★", "★★☆", "☆☆☆"]
  tab.click("Pop Quiz 2")
  expect title(tab) == "Pop Quiz 2"
}

test "a lesson's stars aren't given to a quiz, though one was open before it" {
  set_time_limit(120s)
  tab = open_with(quizzes: `{"best":[[9,1]]}`)
  choose_quiz(tab, 10)
  set_off_avalanche(tab)
  _ = await_verdict(tab)
  expect tab.stored(:local, "report") == `{"best":[[9,3]]}`
  expect tab.stored(:local, "quizzes") == `{"best":[[9,1]]}`
}

test "one star is a pass, and once all are passed the button is for quiz 1" {
  (passed, button) = each((998, "Pop Quiz 999"), (999, "Pop Quiz 1"))
  best = List.filled_by(passed, index => "[{index},1]").join(",")
  tab = open_with(quizzes: "\{\"best\":[{best}]}")
  tab.click("Lessons")
  expect tab.is_visible("Quizzes passed: {passed}. Quiz stars: {passed}.")
  tab.click(button)
  expect title(tab) == button
}

test "a number that's typed gives the same quiz as its address, whatever was played before" {
  set_time_limit(120s)
  shown = css(".blackboard :is(h2, p), .stage li, .gauges dd")
  other = open_tab("/?quiz=37", browser: "another")
  expected = other.texts(shown)
  other.close()

  tab = open_game(address: "/?quiz=500")
  hold_for(tab, 3s)
  choose_quiz(tab, 37)
  expect tab.texts(shown) == expected and tab.address() == "/?quiz=37"
  expect not is_growing(tab) and length_shown(tab) == "10.0 cm"
}

test "the box refuses anything but a quiz's number, and typing there leaves the game alone" {
  set_time_limit(120s)
  tab = open_game()
  hold_for(tab, 800ms)
  tab.click("Lessons")
  for text in ["0", "1000", "-3", "2.5", "", "rbsp m"] {
    tab.type("Quiz number", "")
    for letter in text.chars {
      tab.press_in("Quiz number", if letter == ' ' { "space" } else { "{letter}" })
    }

    expect tab.value("Quiz number") == text and not tab.is_visible("Choose a quiz from 1 to 999.")
    tab.press("enter")
    expect tab.is_visible("Choose a quiz from 1 to 999.") and tab.is_visible("Your report")
  }

  tab.click("Back to the newt")
  expect not is_growing(tab) and length_shown(tab) == "12.0 cm" and title(tab) == "1. A Weak Spot"
  expect tab.texts(css(".toolbar button"))
    == ["Restart", "Back", "Pause", "Show me", "Lessons", "Mute"]
  expect tab.count(css(".banner")) == 0 and tab.address() == "/"
}
