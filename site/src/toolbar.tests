import test_tabs { css, wait }
import ./playing {
  await_verdict, choose, hold_for, is_growing, length_shown, open_game, set_off_avalanche,
  time_to_finish_avalanche,
}

with test_tabs

test "a pause stops him, and the charm sets him off again" {
  tab = open_game()
  tab.press("p")
  wait(2s)
  expect tab.is_visible("Paused") and tab.is_visible("Resume")
  expect tab.texts(css(".stage li"))[0] == "Board: 0 of 300 g"
  tab.key_down("space")
  expect is_growing(tab) and not tab.is_visible("Paused")
}

test "R restarts, even from a pause" {
  tab = open_game()
  hold_for(tab, 500ms)
  tab.click("Pause")
  tab.press("r")
  expect length_shown(tab) == "10.0 cm" and not tab.is_visible("Paused")
}

test "Show me plays the lesson from the start, and earns the player nothing" {
  set_time_limit(120s)
  tab = open_game()
  choose(tab, "Avalanche")
  hold_for(tab, 1s)
  tab.click("Show me")
  expect await_verdict(tab)[..2] == ["Splash!", "He's home, at 18.5 cm and 634 g."]
  expect tab.count(css(".earned")) == 0 and tab.stored(:local, "report") is none
  tab.click("Your turn")
  expect not is_growing(tab) and length_shown(tab) == "10.0 cm"
}

test "Show me can be paused, and then plays on to its splash" {
  set_time_limit(120s)
  tab = open_game()
  choose(tab, "Twice the Length")
  tab.press("s")
  expect tab.texts(css(".remark")) == ["Watch when the charm starts and stops."]
  wait(1s)
  tab.press("p")
  expect tab.texts(css(".banner")) == ["Paused"]
  wait(2s)
  tab.press("p")
  expect tab.texts(css(".banner")) == ["Teacher's turn"]
  expect await_verdict(tab)[..2] == ["Splash!", "He's home, at 20.2 cm and 825 g."]
  expect tab.texts(css(".verdict button")) == ["Your turn"]
}

test "the charm ends a demonstration with a fresh game, so nobody can take over a won one" {
  tab = open_game()
  tab.press("s")
  wait(1500ms)
  expect tab.is_visible("Teacher's turn") and is_growing(tab)
  tab.press("space")
  wait(200ms)
  expect not tab.is_visible("Teacher's turn") and length_shown(tab) == "10.0 cm"
}

test "restarting just after the splash keeps the stars, and no late verdict interrupts" {
  set_time_limit(120s)
  tab = open_game()
  set_off_avalanche(tab)
  wait(time_to_finish_avalanche)
  tab.click("Restart")
  wait(2s)
  expect tab.count(css("dialog")) == 0
  expect tab.stored(:local, "report") == `{"best":[[9,3]]}`
}

test "muting is remembered" {
  tab = open_game()
  tab.click("Mute")
  tab.reload()
  expect tab.is_visible("Unmute")
  tab.press("m")
  expect tab.is_visible("Mute")
}

test "S shows the solution from a verdict" {
  set_time_limit(120s)
  tab = open_game()
  choose(tab, "Avalanche")
  hold_for(tab, 4s)
  expect await_verdict(tab)[0] == "Wedged!"
  tab.press("s")
  expect tab.is_visible("Teacher's turn")
}

test "every shortcut works on each card" {
  set_time_limit(120s)
  card = each("lessons", "verdict")
  tab = open_game()
  choose(tab, "Avalanche")
  hold_for(tab, if card == "verdict" { 4s } else { 300ms })
  if card == "verdict" { _ = await_verdict(tab) } else { tab.press("l") }
  expect tab.count(css("dialog")) == 1

  tab.press("m")
  tab.press("p")
  expect tab.texts(css(".toolbar button"))
    == ["Restart", "Back", "Resume", "Show me", "Lessons", "Unmute"]

  (key, outcome) = each(("r", "10.0 cm"), ("s", "Teacher's turn"), ("l", "Your report"))
  tab.press(key)
  expect tab.is_visible(outcome)
}
