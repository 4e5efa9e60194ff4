import test_tabs { css, wait }
import ./playing { await_verdict, choose, hold_for, open_game, title }

with test_tabs

test "the first lesson is won as README.md shows" {
  set_time_limit(120s)
  tab = open_game()
  expect title(tab) == "1. A Weak Spot"
  hold_for(tab, 1500ms)
  expect await_verdict(tab)[..2] == ["Splash!", "He's home, at 14.8 cm and 325 g."]
  expect tab.count(css(".earned")) == 3
  tab.click("Next lesson")
  expect title(tab) == "2. Twice the Length"
}

test "the page says that he's stuck, until the game is restarted" {
  set_time_limit(120s)
  tab = open_game()
  choose(tab, "Twice the Length")
  hold_for(tab, 3800ms)
  wait(12s)
  expect tab.texts(css(".remark")) == ["Stuck? He can't shrink, but you can restart."]
  tab.click("Restart")
  expect tab.has_text(css(".remark"), "Hold Space")
}

test "nothing that's clicked or pressed at random makes the page panic" {
  set_time_limit(120s)
  open_game().run_random_steps(40)
}
