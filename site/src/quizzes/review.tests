import ../lessons/lesson { Cue }
import ../lessons/syllabus { lessons }

fn summary(lesson: Lesson) -> (Text, Int, Bool) {
  seen = review(lesson)
  (seen.route.map(step => step.name).join(" "), seen.holds, seen.risks_a_jar)
}

test "the lessons' routes, holds and risks are as their briefs describe" {
  expect summary(lessons[0]) == ("crack", 1, false)
  expect summary(lessons[2]) == ("crack squeeze drop", 2, true)
  expect summary(lessons[3]) == ("tip drop", 2, false)
  expect summary(lessons[5]) == ("crack stride drop", 2, false)
  expect summary(lessons[6]) == ("crack", 2, true)
  expect summary(lessons[7]) == ("shove crack drop", 2, false)
  expect summary(lessons[11]) == ("tip squeeze crack stride shove", 3, true)
}

test "a push isn't a step if the board below would have cracked without it" {
  // At 24 cm he's 1,383 g, and Dead Weight's board is marked 1,200 g.
  heavy = Lesson { ..lessons[7], solution: [Cue { at: 0.0, length: 240 }] }
  expect summary(heavy).0 == "crack stride"
}

test "two cues that run together are one hold" {
  solution: List<Cue> = [Cue { at: 1.0, length: 130 }, Cue { at: 1.5, length: 147 }]
  expect review(Lesson { ..lessons[0], solution }).holds == 1
}
