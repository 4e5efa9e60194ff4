import ../lessons/first_term { twice_the_length }
import ../lessons/second_term { avalanche, dead_weight, soft_landing, tread_lightly }
import ./attempt { Attempt }
import ./games { play_until }
import ./puzzle { Cue }

test "each crack in the avalanche is explained by the load that had built up" {
  // He's 633.2 g, and the things that he brings down are 400, 500 and 600 g.
  var attempt = Attempt(avalanche())
  heard = play_until(edit attempt, 10.0, [Cue { at: 0.0, length: 185 }])
  expect heard.map(it => it.text()) == [
    "Crack! That was 1,034 g on a board marked 600 g.",
    "Crack! That was 1,534 g on a board marked 1,200 g.",
    "Crack! That was 2,134 g on a board marked 2,100 g.",
    "Crack! That was 2,134 g on a board marked 1,900 g.",
  ]
}

test "a player who has overgrown him is told why, and then what to do" {
  var attempt = Attempt(twice_the_length())
  heard = play_until(edit attempt, 40.0, [Cue { at: 0.0, length: 231 }])
  expect heard.map(it => it.text())[1..] == [
    "At 23.1 cm, he steps over a gap that fits 23 cm.",
    "Stuck? He can't shrink, but you can restart.",
  ]
}

test "pacing by an iron that he could grow to push isn't called being stuck" {
  var attempt = Attempt(dead_weight())
  heard = play_until(edit attempt, 40.0, [])
  expect heard.map(it => it.text()) == ["To push that, he has to weigh more than 500 g."]
}

test "each jar that breaks is heard once, though its pieces fall again" {
  var attempt = Attempt(tread_lightly())
  events = attempt.advance(30.0, true)
  expect events.count(event => event is :smashed(_, _)) == 3 and attempt.game.jars().broken == 3
  expect attempt.recent.is_empty()
}

test "in Soft Landing's demonstration, each board tips once and the cushion catches the jar" {
  var attempt = Attempt.demonstration(soft_landing())
  events = attempt.advance(40.0, false)
  told = events.filter(event => event is :tipped | :cushioned | :smashed(_, _))
  expect told.filter_map(event => remark_on(event, attempt.game)).map(it => it.text())
    == ["Over it tips!", "Over it tips!", "The cushion caught it."]
}
