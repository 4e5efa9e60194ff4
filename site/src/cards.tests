import test_tabs { css, wait }
import ./playing {
  await_verdict, choose, hold_for, is_growing, length_shown, open_game, set_off_avalanche,
  time_to_finish_avalanche,
}

with test_tabs

test "a careful game earns three stars, which outlast a reload" {
  set_time_limit(120s)
  tab = open_game()
  for _ in 0..45 {
    tab.press("space")
    wait(110ms)
  }

  expect await_verdict(tab)
    == ["Splash!", "He's home, at 14.5 cm and 305 g.", "Jars: 10 whole, 0 broken."]
  expect tab.texts(css(".earned")) == ["Back in his tank", "No jar broken", "17 cm or less"]
  expect tab.texts(css(".remark")) == ["Crack! That was 305 g on a board marked 300 g."]
  tab.click("Next lesson")
  expect tab.is_visible("2. Twice the Length") and length_shown(tab) == "10.0 cm"

  tab.reload()
  expect tab.is_visible("2. Twice the Length")
  tab.click("Lessons")
  expect tab.is_visible("3 of 36 stars")
  expect tab.texts(css(".stars"))[..2] == ["★★★", "☆☆☆"]
}

test "a game that's over par loses that star, but not one that was earned before" {
  set_time_limit(120s)
  tab = open_game()
  tab.store(:local, "report", `{"best":[[0,3],[4,1]]}`)
  hold_for(tab, 3s)
  expect await_verdict(tab)[0] == "Splash!"
  expect tab.texts(css(".earned")) == ["Back in his tank", "No jar broken"]
  tab.press("escape")
  tab.click("Lessons")
  expect tab.is_visible("4 of 36 stars")
}

test "broken jars cost a star, and so does passing the blackboard's length, on the card and when saved" {
  set_time_limit(120s)
  is_within_par = each(true, false)
  tab = open_game()
  choose(tab, "The Final Exam")
  expect tab.is_visible("For ★★★, splash down at 23 cm or less with no jar broken.")
  hold_for(tab, if is_within_par { 3200ms } else { 3700ms })
  size = if is_within_par { "21.6 cm and 1,008 g" } else { "23.6 cm and 1,315 g" }
  expect await_verdict(tab) == ["Splash!", "He's home, at {size}.", "Jars: 3 whole, 3 broken."]
  expect tab.texts(css(".earned")).join(", ")
    == if is_within_par { "Back in his tank, 23 cm or less" } else { "Back in his tank" }
  expect tab.stored(:local, "report")
    == if is_within_par { `{"best":[[11,2]]}` } else { `{"best":[[11,1]]}` }
  expect tab.texts(css(".verdict button")) == ["Try again", "See your report"]
}

test "never letting go wedges him, and the held key doesn't dismiss the verdict" {
  set_time_limit(120s)
  tab = open_game()
  tab.key_down("space")
  expect await_verdict(tab)[0] == "Wedged!"
  expect tab.is_visible("He's {length_shown(tab)} long, and his tank only fits 34 cm.")
  tab.key_repeat("space")
  tab.key_up("space")
  expect tab.texts(css(".verdict button")) == ["Show me how", "Try again"]
  tab.click("Try again")
  expect not is_growing(tab) and length_shown(tab) == "10.0 cm"
  expect tab.stored(:local, "report") is none
}

test "the verdict counts the jars that he brought down" {
  set_time_limit(120s)
  tab = open_game()
  choose(tab, "Tread Lightly")
  hold_for(tab, 3s)
  expect await_verdict(tab) == [
    "Plop.",
    "He missed the tank. He's unhurt, but deeply offended.",
    "Jars: 5 whole, 3 broken.",
  ]
  expect length_shown(tab) == "20.8 cm" and tab.is_visible("5 whole, 3 broken")
  expect tab.texts(css(".remark")) == ["Smash! That's a jar gone."]
  tab.click("Show me how")
  expect tab.is_visible("Teacher's turn") and tab.is_visible("8 whole, 0 broken")
}

test "restarting lets go of the charm, and Space then grows him without pressing Restart again" {
  tab = open_game()
  tab.key_down("space")
  wait(500ms)
  tab.click("Restart")
  tab.key_repeat("space")
  expect not is_growing(tab) and length_shown(tab) == "10.0 cm"
  tab.key_up("space")
  tab.press("space")
  wait(200ms)
  expect length_shown(tab) == "10.1 cm"
}

test "the game waits behind the list of lessons" {
  tab = open_game()
  tab.click("Lessons")
  wait(2s)
  tab.click("Back to the newt")
  expect tab.texts(css(".stage li")) == ["Board: 0 of 300 g", "Tank: fits 34 cm"]
  wait(2s)
  expect tab.texts(css(".stage li")) == ["Board: 100 of 300 g", "Tank: fits 34 cm"]
}

test "a held Space doesn't choose from the list of lessons, and so lose the game behind it" {
  tab = open_game()
  tab.key_down("space")
  wait(1s)
  tab.click("Lessons")
  tab.key_repeat("space")
  tab.key_up("space")
  expect length_shown(tab) == "12.8 cm" and tab.is_visible("Your report")
}

test "a key that was holding the charm presses nothing, whatever comes up under it" {
  set_time_limit(120s)
  key = each("space", "enter")
  state = css("h2, .gauges dd, .banner, button")
  tab = open_game()
  for interruption in tab.texts(css(".toolbar button")) + ["The verdict"] {
    tab.press("escape")
    choose(tab, "Avalanche")
    tab.key_down(key)
    wait(300ms)
    if interruption == "The verdict" { _ = await_verdict(tab) } else { tab.click(interruption) }
    before = tab.texts(state)
    tab.key_repeat(key)
    tab.key_up(key)
    expect tab.texts(state) == before
  }
}

test "a look at the lessons just after the splash doesn't lose the verdict" {
  set_time_limit(120s)
  tab = open_game()
  set_off_avalanche(tab)
  wait(time_to_finish_avalanche)
  tab.click("Lessons")
  wait(2s)
  tab.click("Back to the newt")
  expect await_verdict(tab)[0] == "Splash!"
}

test "a game that's interrupted near its end still gets its stars, and one verdict" {
  set_time_limit(240s)
  tab = open_game()
  set_off_avalanche(tab)
  has_ended = each(false, true)
  wait(if has_ended { time_to_finish_avalanche } else { time_to_finish_avalanche - 1200ms })
  expect (tab.stored(:local, "report") is not none) == has_ended

  interruption = each("pause", "lessons", "another tab")
  match interruption {
    "pause" => tab.press("p")
    "lessons" => tab.press("l")
    else => tab.hide()
  }

  wait(1500ms)
  match interruption {
    "pause" => tab.press("p")
    "lessons" => tab.click("Back to the newt")
    else => tab.show()
  }

  expect await_verdict(tab)[0] == "Splash!"
  expect tab.stored(:local, "report") == `{"best":[[9,3]]}`
  tab.press("escape")
  wait(1500ms)
  expect tab.count(css("dialog")) == 0
}
