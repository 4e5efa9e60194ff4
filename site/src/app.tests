import test_tabs { css, wait }
import ./playing { choose, hold_for, open_game }

with test_tabs

test "the page says that he's stuck, until the game is restarted" {
  set_time_limit(120s)
  tab = open_game()
  choose(tab, "Twice the Length")
  hold_for(tab, 3800ms)
  wait(12s)
  expect tab.texts(css(".remark")) == ["Stuck? He can't shrink, but you can restart."]
  tab.click("Restart")
  expect tab.has_text(css(".remark"), "Hold Space")
}

test "nothing that's clicked or pressed at random makes the page panic" {
  set_time_limit(120s)
  open_game().run_random_steps(40)
}
