test "a gradebook keeps the best game, and knows where to carry on" {
  var book = Gradebook {}
  expect book.total(3) == 0 and book.first_unfinished(3) == 0
  book.record(0, 3)
  book.record(0, 1)
  book.record(2, 2)
  expect book.total(3) == 5 and book.first_unfinished(3) == 1
  expect book.passed(3) == 2
  book.record(1, 1)
  expect book.passed(3) == 3
  expect book.first_unfinished(3) is none
}
