// These are out of order on purpose. The only narrow gap is from 300 to 390.
fn row() -> List<Shelf> {
  [
    Shelf(700.0, 800.0, 200.0, 500),
    Shelf(390.0, 500.0, 200.0, 500),
    Shelf(320.0, 800.0, 400.0, 500),
    Shelf(100.0, 300.0, 200.0, 500),
    Shelf(0.0, 100.0, 200.0, 500),
  ]
}

test "a join isn't a gap, and nor is an opening that any newt fits" {
  expect narrow_gaps(row()).map(gap => (gap.left, gap.right, gap.fits())) == [(300.0, 390.0, 180)]
}

test "a newt of exactly the marked length drops through, and a longer one strides over" {
  expect footing(row(), 340.0, 200.0, 180) is none
  expect footing(row(), 340.0, 200.0, 181) == 3
  expect footing(row(), 350.0, 200.0, 181) == 1
}

test "there's no striding to a shelf that has broken" {
  var shelves = row()
  shelves[1].bear(9_000_000, 0.0)
  expect footing(shelves, 310.0, 200.0, 300) is none
}
