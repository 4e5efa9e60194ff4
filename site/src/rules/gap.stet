import ./measures { greatest_length }
import ./shelf { Shelf }

// The space between two level shelves in one row, which are named by their positions in the list.
pub data Gap { left_shelf: Int, right_shelf: Int, left: F64, right: F64, y: F64 }

// The longest newt that drops through. One who is longer strides across, since his feet span half
// of his length.
pub fn Gap.fits(self) -> Int { (2.0 * (@right - @left)).to_int_clamped() }

pub fn Gap.middle(self) -> F64 { (@left + @right) / 2.0 }

// Every gap that a newt could grow too long for.
pub fn narrow_gaps(shelves: [Shelf]) -> List<Gap> {
  claim every gap in result { gap.fits() > 0 and is_between_level_shelves(gap, shelves) }

  var gaps = List<Gap>()
  for index, shelf in shelves {
    if not shelf.is_level() { continue }
    gap = gap_after(shelves, index) else continue
    if 0 < gap.fits() < greatest_length { gaps.push(gap) }
  }

  gaps
}

spec fn is_between_level_shelves(gap: Gap, shelves: [Shelf]) -> Bool {
  is_level_at(shelves, gap.left_shelf, gap.y)
    and shelves[gap.left_shelf].right == gap.left
    and is_level_at(shelves, gap.right_shelf, gap.y)
    and shelves[gap.right_shelf].left == gap.right
}

spec fn is_level_at(shelves: [Shelf], index: Int, y: F64) -> Bool {
  0 <= index < shelves.size and shelves[index].is_level() and shelves[index].y == y
}

fn gap_after(shelves: [Shelf], left_shelf: Int) -> Gap? {
  (left, y) = (shelves[left_shelf].right, shelves[left_shelf].y)
  var nearest: Gap? = none
  for right_shelf, other in shelves {
    if not other.is_level() or other.y != y or other.left < left { continue }
    if nearest is some(gap) and gap.right <= other.left { continue }
    nearest = Gap { left_shelf, right_shelf, left, right: other.left, y }
  }

  nearest
}

// The level shelf that holds up something of this length at a point. Astride a gap, all of his
// weight is on the nearer shelf.
pub fn footing(shelves: [Shelf], x: F64, y: F64, length: Int) -> Int? {
  claim if result is some(i) { is_level_at(shelves, i, y) }
  claim if result is some(i) and length == 0 { shelves[i].spans(x) }

  under = shelves.find_where(shelf => shelf.is_level() and shelf.y == y and shelf.spans(x))
  if under is some(index) { return index }

  gap = try narrow_gaps(shelves).first_where(each => each.y == y and each.left < x < each.right)
  if length <= gap.fits() { return none }
  if x < gap.middle() { gap.left_shelf } else { gap.right_shelf }
}
