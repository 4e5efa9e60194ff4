// How the newt and everything else in the cupboard stand, slide, fall and land.
import ./gap { footing }
import ./shelf { Shelf }
import ./space { cupboard_width, floor_y, tick_seconds }

pub const rim_y = floor_y - 180.0
pub const tank_bottom_y = floor_y - 22.0

// Speeds are in millimeters a second. Gravity is weak so that the eye can follow a fall.
const gravity = 2400.0
const air_drag = 4.0
const slide_speed = 380.0
const sink_speed = 170.0
const wall_margin = 25.0
const end_clearance = 60.0

// The short end of a board rises by up to this much in a tick, and mustn't slip past what's
// falling.
const swing_margin = 5.0

pub data Tank { left: F64, right: F64 }

// The longest newt that gets past the rim.
pub fn Tank.fits(self) -> Int { (@right - @left).to_int_clamped() }

pub fn Tank.middle(self) -> F64 { (@left + @right) / 2.0 }

// A body is in just one place, so its weight can't be on two shelves at once.
pub type Place = shelf(Int) | air | floor | rim | water

// x and y are the middle of its underside.
pub data Body { x: F64, y: F64, place: Place, speed_x: F64 = 0.0, speed_y: F64 = 0.0 }

pub fn Body.is_on(self, shelf: Int) -> Bool { @place == :shelf(shelf) }

pub fn Body.has_left_cupboard(self) -> Bool { @place is :floor | :rim | :water }

pub fn Body.is_standing(self, shelves: [Shelf]) -> Bool {
  @place is :shelf(index) and shelves[index].is_level()
}

// Moves for one tick. `length` is 0 for anything but the newt, since nothing else bridges a gap.
pub fn Body.advance(edit self, shelves: [Shelf], tank: Tank, length: Int) {
  claim if old @has_left_cupboard() { @place == old @place }
  claim if old @place is :shelf(_) { not @has_left_cupboard() }
  claim if has_lost_its_shelf(old self, shelves) { @place == :air }
  claim not has_lost_its_shelf(self, shelves)

  // Only the newt can land astride a gap, and nothing falls through a board.
  claim if old @place == :air and @place is :shelf(i) and length == 0 { shelves[i].spans(@x) }
  claim if old @place == :air {
    every shelf in shelves { not has_passed_through(shelf, old self, self) }
  }

  match @place {
    :shelf(index) if shelves[index].is_broken => @tumble_from(shelves[index])
    :shelf(index) if shelves[index].is_tipped() => @slide(shelves[index])
    :shelf(_) => @step(shelves, length)
    :air => @fall(shelves, tank, length)
    :water => @y = min(@y + sink_speed * tick_seconds, tank_bottom_y)
    :floor | :rim => return
  }
}

pub spec fn has_lost_its_shelf(body: Body, shelves: [Shelf]) -> Bool {
  body.place is :shelf(i) and (i < 0 or i >= shelves.size or shelves[i].is_broken)
}

spec fn has_passed_through(shelf: Shelf, from: Body, to: Body) -> Bool {
  surface = shelf.surface_at(to.x)
  is_past = if to.place is :shelf(_) { to.y > surface } else { to.y >= surface }
  shelf.spans(to.x) and from.y < shelf.surface_at(from.x) and is_past
}

// On the level, a body only moves in a tick in which it's given a speed.
fn Body.step(edit self, shelves: [Shelf], length: Int) {
  @drift()
  if footing(shelves, @x, @y, length) is some(index) {
    @land(:shelf(index), @y)
  } else {
    @place = :air
  }
}

// What's near an end of a broken board slips inward, clear of the next shelf along.
fn Body.tumble_from(edit self, shelf: Shelf) {
  clear_x = min(max(@x, shelf.left + end_clearance), shelf.right - end_clearance)
  @speed_x = (clear_x - @x) * air_drag
  @place = :air
}

fn Body.slide(edit self, shelf: Shelf) {
  if shelf.downhill() is some(side) and not shelf.is_swinging() {
    // This ignores the wall's margin, which could hold a body on the board's end for ever.
    @speed_x = side.sign * slide_speed
    @x += @speed_x * tick_seconds
    if not shelf.spans(@x) { @place = :air }
  }

  @y = shelf.surface_at(@x)
}

fn Body.fall(edit self, shelves: [Shelf], tank: Tank, length: Int) {
  from = copy self
  @speed_x *= 1.0 - air_drag * tick_seconds
  @speed_y += gravity * tick_seconds
  @drift()
  @y += @speed_y * tick_seconds

  if highest_landing(from, self, shelves, length) is some(landing) {
    @land(:shelf(landing.shelf), landing.y)
  } else if @y >= rim_y {
    @drop_past_rim(tank, length)
  }
}

type Landing { shelf: Int, y: F64 }

// One tick's fall can reach two boards, where a tipped one nearly meets another.
fn highest_landing(from: Body, to: Body, shelves: [Shelf], length: Int) -> Landing? {
  claim if result is some(it) {
    0 <= it.shelf < shelves.size and not shelves[it.shelf].is_broken and it.y <= to.y
  }

  claim if result is some(it) and length == 0 { shelves[it.shelf].spans(to.x) }
  claim every shelf in shelves {
    if has_passed_through(shelf, from, to) { result is some(it) and it.y <= shelf.surface_at(to.x) }
  }

  var highest: Landing? = none
  for index, shelf in shelves {
    margin = if shelf.is_tipped() { swing_margin } else { 0.0 }
    y = shelf.surface_at(to.x)
    has_reached = from.y < shelf.surface_at(from.x) + margin and y <= to.y
    if not has_reached or (highest is some(other) and other.y <= y) { continue }
    if shelf.spans(to.x) {
      highest = Landing { shelf: index, y }
    } else if footing(shelves, to.x, y, length) is some(nearer) {
      highest = Landing { shelf: nearer, y }
    }
  }

  highest
}

// Below the rim it drops straight, so nothing gets into the tank through the glass.
fn Body.drop_past_rim(edit self, tank: Tank, length: Int) {
  proved require @y >= rim_y

  claim @y <= old @y and identical(@x, old @x)

  @speed_x = 0.0
  if tank.left <= @x <= tank.right {
    @land(if length <= tank.fits() { :water } else { :rim }, rim_y)
  } else if @y >= floor_y {
    @land(:floor, floor_y)
  }
}

// A body stops short of the wall, but one that has slid nearer than that isn't pulled back.
fn Body.drift(edit self) {
  (leftmost, rightmost) = (min(@x, wall_margin), max(@x, cupboard_width - wall_margin))
  @x = (@x + @speed_x * tick_seconds).clamp(leftmost, rightmost)
}

fn Body.land(edit self, place: Place, y: F64) { self = Body { x: @x, y, place } }
