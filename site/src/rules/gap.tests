import ./measures { Length }

// These are out of order on purpose. The only narrow gap is from 300 to 390.
fn row() -> List<Shelf> {
  [
    Shelf(700.0, 800.0, 200.0, 500),
    Shelf(390.0, 500.0, 200.0, 500),
    Shelf(320.0, 800.0, 400.0, 500),
    Shelf(100.0, 300.0, 200.0, 500),
    Shelf(0.0, 100.0, 200.0, 500),
  ]
}

test "a join isn't a gap, and nor is an opening that any newt fits" {
  expect narrow_gaps(row()).map(gap => (gap.left, gap.right, gap.fits())) == [(300.0, 390.0, 180)]
}

test "a newt of exactly the marked length drops through, and a longer one strides over" {
  expect footing(row(), 340.0, 200.0, 180) is none
  expect footing(row(), 340.0, 200.0, 181) == 3
  expect footing(row(), 350.0, 200.0, 181) == 1
}

test "there's no striding to a shelf that has broken" {
  var shelves = row()
  shelves[1].bear(9_000_000, 0.0)
  expect footing(shelves, 310.0, 200.0, 300) is none
}

// Each board is some millimeters after the last, and some more than 20 long.
data Board { space: u8, length: u8, is_broken: Bool }
type Boards = List<Board> where it.size <= 5

test "in any row, he drops only where the opening is half his length or more" (
  boards: Boards,
  length: Length,
) {
  var shelves = List<Shelf>(), sound = List<(Int, Int)>(), end = 0
  for board in boards {
    left = end + board.space
    end = left + 20 + board.length
    var shelf = Shelf(F64(left), F64(end), 200.0, 0)
    if board.is_broken { shelf.bear(1, 0.0) } else { sound.push((left, end)) }
    shelves.insert(shelves.size / 2, shelf)
  }

  for x in 0..=end + 1 {
    behind = sound.last_where(it => it.0 <= x)
    ahead = sound.first_where(it => x <= it.1)
    is_held = behind is some((_, from)) and ahead is some((to, _)) and 2 * (to - from) < length
    expect (footing(shelves, F64(x), 200.0, length) is not none) == is_held
  }
}
