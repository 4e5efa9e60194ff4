import ../lessons/first_term { between_the_jars, long_stride, tipping_point, weak_spot }
import ../lessons/second_term { dead_weight, final_exam, tread_lightly }
import ../play/puzzle { Cue }

fn summary(lesson: Puzzle) -> (Text, Int, Bool) {
  seen = review(lesson)
  (seen.route.map(step => step.name).join(" "), seen.holds, seen.risks_a_jar)
}

test "the lessons' routes, holds and risks are as their briefs describe" {
  expect summary(weak_spot()) == ("crack", 1, false)
  expect summary(between_the_jars()) == ("crack squeeze drop", 2, true)
  expect summary(tipping_point()) == ("tip drop", 2, false)
  expect summary(long_stride()) == ("crack stride drop", 2, false)
  expect summary(tread_lightly()) == ("crack", 2, true)
  expect summary(dead_weight()) == ("shove crack drop", 2, false)
  expect summary(final_exam()) == ("tip squeeze crack stride shove", 3, true)
}

test "a push isn't a step if the board below would have cracked without it" {
  // At 24 cm he's 1,383 g, and Dead Weight's board is marked 1,200 g.
  heavy = Puzzle { ..dead_weight(), solution: [Cue { at: 0.0, length: 240 }] }
  expect summary(heavy).0 == "crack stride"
}

test "two cues that run together are one hold" {
  solution: List<Cue> = [Cue { at: 1.0, length: 130 }, Cue { at: 1.5, length: 147 }]
  expect review(Puzzle { ..weak_spot(), solution }).holds == 1
}
