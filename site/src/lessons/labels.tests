import ./lesson { calls_for_charm }
import ./syllabus { lessons }

fn labels_after(lesson: Int, seconds: Int) -> List<Label> {
  var game = copy lessons[lesson].start
  for _ in 0..seconds * 120 { game.tick(calls_for_charm(lessons[lesson].solution, game)) }
  labels_of(game)
}

test "every limit in the final exam is labeled, from the top down" {
  expect labels_after(11, 0).map(label => "{label.subject}: {label.text}") == [
    "Blue board: tips at 180 g",
    "Board: 0 of 450 g",
    "Pair of jars: fits 14.5 cm",
    "Board: 100 of 900 g",
    "Gap: fits 18 cm",
    "Board: 0 of 2,000 g",
    "Tank: fits 24 cm",
  ]
}

test "an opening's label knows when he has outgrown it" {
  // He's 18.4 cm by then.
  expect labels_after(5, 6).map(label => (label.text, label.limit == :length(true)))
    == [("fits 18 cm", true), ("fits 21 cm", false), ("fits 30 cm", false)]
}

test "an iron behind the pivot raises the weight that a board tips at" {
  // The 600 g iron lands 155 mm behind the pivot of a 195 mm arm, so it counts for 477 g.
  expect labels_after(10, 0).any(label => label.text == "tips at 100 g")
  expect labels_after(10, 6).any(label => label.text == "tips at 577 g")
}

test "a board on top tips once his tag reads the weight on its label" {
  var game = copy lessons[each(3, 11)].start
  grams = game.shelves[1].pivot?.balances else panic("the second board should tip")
  for _ in 0..2400 { game.tick(shown_grams(game.newt.weight()) < grams) }
  expect game.shelves[1].is_tipped()
}
