import test_tabs { css }
import ./playing { await_verdict, open_game, open_with, set_off_avalanche, title, win_quiz }

with test_tabs

test "a pass in the last quiz is saved apart from the lessons, and offers the report" {
  set_time_limit(240s)
  tab = open_game(address: "/?quiz=999")
  win_quiz(tab, 999)
  expect tab.texts(css(".verdict button")) == ["Try again", "See your report"]
  expect tab.stored(:local, "quizzes") == `{"best":[[998,3]]}`
  expect tab.stored(:local, "report") is none
}

test "saving a game keeps the stars that another tab has only just saved" {
  set_time_limit(120s)
  tab = open_game()
  set_off_avalanche(tab)
  tab.store(:local, "report", `{"best":[[4,2]]}`, is_heard: false)
  _ = await_verdict(tab)
  expect tab.stored(:local, "report") == `{"best":[[4,2],[9,3]]}`
}

test "a report that can't be read is a fresh start" {
  expect title(open_with(lessons: `{"best":[[0,99]]}`)) == "1. A Weak Spot"
}

test "once every lesson has a star, the page opens on the first" {
  best = List.filled_by(12, index => "[{index},1]").join(",")
  tab = open_with(lessons: "\{\"best\":[{best}]}")
  expect title(tab) == "1. A Weak Spot"
  tab.click("Lessons")
  expect tab.is_visible("12 of 36 stars")
}

test "quiz stars that can't be read don't cost the lessons theirs" {
  tab = open_with(lessons: `{"best":[[0,3],[1,2]]}`, quizzes: `{"best":[[0,99]]}`)
  expect title(tab) == "3. Between the Jars"
  tab.click("Lessons")
  expect tab.is_visible("5 of 36 stars") and tab.is_visible("Quizzes passed: 0. Quiz stars: 0.")
}
