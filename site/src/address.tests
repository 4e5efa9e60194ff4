import test_tabs { css, wait }
import ./play/labels { labels_of }
import ./playing { choose, open_game, title }
import ./quizzes/quiz { quiz }
import ./rules/measures { short_length_text }

with test_tabs

// The page makes its quiz in JavaScript, and this test makes it natively.
test "an address opens its quiz, Restart keeps it, and choosing a lesson takes it off" {
  number = each(1, 37, 999)
  (tab, expected) = (open_game(address: "/?quiz={number}"), quiz(number))
  for _ in 0..2 {
    expect title(tab) == "Pop Quiz {number}" and tab.address().ends_with("/?quiz={number}")
    expect tab.texts(css(".blackboard p")) == [
      expected.brief,
      "For ★★★, splash down at {short_length_text(expected.par)} or less with no jar broken.",
    ]
    expect tab.texts(css(".stage li"))
      == labels_of(expected.start).map(it => "{it.subject}: {it.text}")
    wait(1s)
    tab.click("Restart")
  }

  choose(tab, "A Weak Spot")
  expect title(tab) == "1. A Weak Spot" and tab.address() == "/"
}

test "a number with a zero in front opens its quiz, and the address drops the zero" {
  is_typed = each(false, true)
  tab = open_game(address: if is_typed { "/" } else { "/?quiz=037" })
  if is_typed {
    tab.click("Lessons")
    tab.type("Quiz number", " 037 ")
    tab.click("Go")
  }

  expect title(tab) == "Pop Quiz 37" and tab.address() == "/?quiz=37"
}

test "a bad quiz in the address opens the first lesson" {
  tab = open_game(address: "/?quiz={each("0", "1000", "newt", "")}")
  expect title(tab) == "1. A Weak Spot"
}
