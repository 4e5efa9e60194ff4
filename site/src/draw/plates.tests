import random
import ../lessons/second_term { avalanche, final_exam, soft_landing }
import ../lessons/syllabus { lessons }
import ../play/games { attempt_after }
import ../play/labels { labels_of }
import ../play/marks { mark }
import ../play/puzzle { Cue, Puzzle, calls_for_charm }
import ../quizzes/quiz { quiz, quiz_count }
import ../rules/space { tick_seconds }
import ./camera { Camera }
import ./guessed_width { guessed_width }

fn label_plates_of(labels: [Label], least_font: F64, breadth: F64) -> List<Plate> {
  label_plates(labels, least_font, (text, font) => guessed_width(text, font, breadth))
}

fn weight_plates_of(
  game: Cupboard,
  placed: [Plate],
  least_font: F64,
  breadth: F64,
) -> List<WeightPlate> {
  weight_plates(game, placed, least_font, (text, font) => guessed_width(text, font, breadth))
}

// The labels' plates come first, then the weights', and his tag last.
fn plates_of(game: Cupboard, least_font: F64, breadth: F64) -> List<Plate> {
  labels = label_plates_of(labels_of(game), least_font, breadth)
  weights = weight_plates_of(game, labels, least_font, breadth)
  labels + weights.map(weight => weight.plate) + [tag_plate(game, least_font)]
}

fn are_apart(one: Plate, other: Plate) -> Bool {
  max(one.left(), other.left()) >= min(one.left() + one.width, other.left() + other.width)
    or max(one.top(), other.top()) >= min(one.top() + one.height(), other.top() + other.height())
}

fn is_in_view(plate: Plate) -> Bool {
  (plate.left() > -45.001 and plate.left() + plate.width < 845.001)
    and (plate.top() > -135.001 and plate.top() + plate.height() < 1175.001)
}

test "on a phone, the labels and his tag are 9 px, whole and apart, all through each solution" {
  set_time_limit(120s)
  lesson = lessons[each(0..lessons.size)]
  breadth = each(0.42, 0.46, 0.5, 0.56)
  var game = copy lesson.start
  while game.ending() is none {
    for height in 240..=500 by 5 {
      view = Camera.fitting(375.0, F64(height))
      plates = plates_of(game, view.least_font(1.0), breadth)
      for index, plate in plates {
        expect plate.font * view.scale >= 9.0 and is_in_view(plate)

        // Once he's below the top, his tag passes in front of labels, as it does on a desktop.
        if index == plates.size - 1 and game.walker.body.y > 0.0 { continue }
        expect plates[..index].all(other => are_apart(plate, other))
      }
    }

    for _ in 0..60 { game.tick(calls_for_charm(lesson.solution, game)) }
  }
}

test "as any quiz starts on a phone, its labels, weights and tag are 9 px, whole and apart" {
  set_time_limit(600s)
  for number in 1..=999 {
    game = quiz(number).start
    plate_count = labels_of(game).size + game.things.count(thing => thing.lane == :middle) + 1
    for height in 270..=400 by 10 {
      view = Camera.fitting(375.0, F64(height))
      for breadth in [0.42, 0.46, 0.5, 0.56] {
        plates = plates_of(game, view.least_font(1.0), breadth)
        expect plates.size == plate_count
        for index, plate in plates {
          expect plate.font * view.scale >= 9.0 and is_in_view(plate)
          expect (number, plates[..index].all(other => are_apart(plate, other))) == (number, true)
        }
      }
    }
  }
}

test "as a lesson starts on a small phone, each label is still under what it's about" {
  game = lessons[each(0..lessons.size)].start
  plates = plates_of(game, 44.0, each(0.42, 0.46, 0.5))
  for index, label in labels_of(game) {
    plate = plates[index]
    expect plate.x.is_near(label.x, plate.width / 4.0) and plate.top().is_near(label.y, 45.0)
  }
}

test "no enlarged label hides the pin of a blue board" {
  game = lessons[each(0..lessons.size)].start
  plates = plates_of(game, each(32.0, 44.0), 0.46)
  for shelf in game.shelves {
    pivot = shelf.pivot else continue
    pin = Plate { x: pivot.x, y: shelf.y + 33.0, width: 16.0, font: 6.0 }
    expect plates.all(plate => are_apart(plate, pin))
  }
}

test "in a desktop window, every label keeps its size and place" {
  game = lessons[each(0..lessons.size)].start
  plates = plates_of(game, Camera.fitting(2560.0, 1200.0).least_font(2.0), 0.46)
  for index, label in labels_of(game) {
    expect (plates[index].x, plates[index].y, plates[index].font) == (label.x, label.y, 23.0)
  }

  expect plates.last() is some(tag) and (tag.y, tag.width, tag.font) == (-64.0, 196.0, 22.0)
}

test "a picture of one pixel still has a plate for each label" {
  // There are seven labels, the iron's weight and his tag.
  expect plates_of(final_exam().start, Camera.fitting(1.0, 1.0).least_font(3.0), 0.46).size == 9
}

// The grams, the place and the font of each weight that has a plate as a lesson starts.
fn enlarged(lesson: Puzzle, least_font: F64) -> List<(Int, F64, F64, F64)> {
  weight_plates_of(lesson.start, [], least_font, 0.5)
    .map(it => (Int(it.thing.grams), it.plate.x, it.plate.y, it.plate.font))
}

test "on a phone, what he could bump into has its weight on a plate, unless it's a pair" {
  expect enlarged(soft_landing(), 44.0) == [(400, 225.0, -17.0, 44.0), (350, 570.0, -17.0, 44.0)]
  expect enlarged(final_exam(), 44.0) == [(900, 300.0, 583.0, 44.0)]
  expect enlarged(avalanche(), 44.0).is_empty()
}

test "a weight that's painted large enough has no plate" {
  expect enlarged(soft_landing(), 15.0).is_empty() and enlarged(final_exam(), 19.0).is_empty()
  expect enlarged(soft_landing(), 16.0) == [(350, 570.0, -17.0, 16.0)]
}

test "on a small phone, each quiz's labels and weights stay apart all through its solution" {
  set_time_limit(600s)
  var crowded = Set<Int>()
  for number in 1..=999 {
    it = quiz(number)
    var game = copy it.start
    while game.ending() is none {
      for font in [32.0, 41.0] {
        plates = plates_of(game, font, 0.46)
        for index, plate in plates[..plates.size - 1] {
          if not plates[..index].all(other => are_apart(plate, other)) { crowded.add(number) }
        }
      }

      for _ in 0..60 { game.tick(calls_for_charm(it.solution, game)) }
    }
  }

  expect crowded == Set<Int>()
}

fn desktop_plate(game: Cupboard, text: Str) -> Plate {
  labels = labels_of(game)
  index = labels.find_where(it => it.text.ends_with(text)) else panic("no label says that")
  label_plates_of(labels, Camera.fitting(1280.0, 800.0).least_font(1.0), 0.46)[index]
}

test "on a desktop, a pair that he has shoved onto a board doesn't hide that board's label" {
  (number, at, length, board, pair) =
    each((197, 2.6, 192, "700 of 1,420 g", "fits 19 cm"), (993, 0.8, 172, "910 g", "fits 17 cm"))
  game = attempt_after(quiz(number), 30.0, [Cue { at, length }]).game
  (gold, blue) = (desktop_plate(game, board), desktop_plate(game, pair))
  expect are_apart(gold, blue) and is_in_view(gold) and is_in_view(blue)
}

test "in quiz 197 another label stays put meanwhile, and two more taps earn three stars" {
  var attempt = attempt_after(quiz(197), 30.0, [Cue { at: 2.6, length: 192 }])
  expect desktop_plate(attempt.game, "100 of 240 g")
    == desktop_plate(quiz(197).start, "100 of 240 g")
  for _ in 0..2 { attempt.tap() }
  _ = attempt.advance(30.0, false)
  expect mark(attempt.game, quiz(197).par).stars() == 3
}

test "on a desktop, a pair's label doesn't hide that of oak that's overloaded after Back" {
  var attempt = attempt_after(quiz(21), 30.0, [Cue { at: 2.0, length: 400 }])
  expect attempt.go_back()
  game = attempt.game
  expect are_apart(desktop_plate(game, "7,190 of 5,000 g"), desktop_plate(game, "fits 23 cm"))
}

// A label's own place is where it would be if there were no others.
fn expect_room_for_all(labels: [Label], least_font: F64, breadth: F64) {
  plates = label_plates_of(labels, least_font, breadth)
  own_places = labels.map(label => label_plates_of([label], least_font, breadth)[0])
  for index, plate in plates {
    expect plates[..index].all(other => are_apart(plate, other))
    if plate != own_places[index] {
      others = own_places[..index] + own_places[index + 1..]
      expect others.any(other => not are_apart(own_places[index], other))
      expect is_in_view(plate)

      // It's still nearer to its own row than to any other.
      expect plate.y.is_near(own_places[index].y, 100.0)
    }
  }
}

// The player follows the solution for a while, and then holds, lets go and goes back at random.
fn expect_room_all_through(puzzle: Puzzle, seed: Int) {
  var dice = random.new(u64(seed)), is_held = false
  var attempt = attempt_after(puzzle, F64(dice.below(3600)) * tick_seconds, puzzle.solution)
  for _ in 0..60 {
    if dice.below(if is_held { 3 } else { 8 }) == 0 { is_held = not is_held }
    if dice.below(20) == 0 { _ = attempt.go_back() }
    _ = attempt.advance(0.5, is_held)

    // These run from a desktop's least font, 15, to those of the two small phones, 32 and 41.
    least_font = [15.0, 15.0, 26.0, 32.0, 41.0][dice.below(5)]
    expect_room_for_all(labels_of(attempt.game), least_font, 0.42 + 0.14 * dice.float())
  }
}

test "in a stray game of any lesson or quiz, in any window, labels move just to keep apart" {
  set_time_limit(600s)
  for seed in 0..240 { expect_room_all_through(lessons[seed % lessons.size], seed) }
  for number in 1..=quiz_count { expect_room_all_through(quiz(number), number) }
}

fn label_at(x: F64, y: F64) -> Label {
  Label { subject: "Board", text: "100 of 1,000 g", x, y, limit: :weight(0.1) }
}

test "a label that overhangs the view's edge is pulled in only when it's enlarged" {
  labels = [label_at(0.0, 300.0)]
  expect label_plates_of(labels, 23.0, 0.46)[0].x == 0.0
  expect is_in_view(label_plates_of(labels, 24.0, 0.46)[0])
}

test "a label that makes room doesn't take the place of one that met no other" {
  least_font = each(15.0, 41.0)
  below = 300.0 + 1.6 * (max(least_font, 23.0) + 10.0)
  labels = [label_at(400.0, 300.0), label_at(400.0, 316.0), label_at(400.0, below + 16.0)]
  plates = label_plates_of(labels, least_font, 0.46)
  expect plates[2] == label_plates_of(labels[2..], least_font, 0.46)[0]
  expect are_apart(plates[1], plates[0]) and are_apart(plates[1], plates[2])
}

test "however many labels there are, and wherever, none covers another" (
  places: List<(u8, u8)>,
  least_font: u8,
) {
  labels = places.map(((x, y)) => label_at(3.0 * F64(x), 4.5 * F64(y)))
  plates = label_plates_of(labels, F64(least_font), 0.5)
  expect plates.size == labels.size
  for index, plate in plates { expect plates[..index].all(other => are_apart(plate, other)) }
}
