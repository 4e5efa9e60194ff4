// His walk along one row of a quiz. Places are in whole millimeters from the wall behind him, so a
// row is laid in the same way whichever way he's heading.
import ../rules/fittings { Fittings }
import ../rules/measures { Grams }
import ../rules/shelf { Pivot }
import ../rules/space { Side, cupboard_width, tick_seconds }
import ../rules/thing { Kind, Lane }
import ../rules/walker { nose_reach, ticks_to_turn, walking_speed }

pub const far_wall = 800

// A shorter piece of oak has no room for its strength on its edge.
pub const shortest_oak = 80

// No newt who fits a quiz's tank can push this.
const barrier_grams = 3000

pub data Walk {
  row: Int,
  heading: Side,
  back: Int = 0,           // The wall or the barrier behind him.
  next: Int = 0,           // The first place that's free for something new.
  end: Int = far_wall,     // The wall or the barrier ahead of him.
  laid: Int = 0,           // How far the boards reach so far.
  setting_off: F64 = 0.0,  // When he'd have had to leave the wall behind him, in seconds.
  props: List<Prop> = [],
}

// A thing that's waiting for the row's boards to be laid.
pub data Prop { kind: Kind, place: Int, grams: Grams, lane: Lane }

// He lands at x. A barrier is a heavy iron, which shuts off the row beyond it.
pub fn Walk.new(row: Int, heading: Side, x: F64, barrier_x: F64?) -> Walk {
  var walk = Walk { row, heading }
  place = walk.place_of(barrier_x else return walk)
  walk.put(:iron, place, barrier_grams, :middle)
  if place < walk.place_of(x) { walk.back = place + 40 } else { walk.end = place - 40 }
  walk
}

// If he's facing the wrong way, he has to walk back until his nose touches, and turn round.
pub fn Walk.arrive(edit self, x: F64, facing: Side, length: Int, seconds: F64) {
  place = @place_of(x)
  @next = max(place + 60, shortest_oak)
  @setting_off = seconds - F64(place) / walking_speed
  if facing != @heading {
    detour = 2.0 * max(F64(place - @back) - nose_reach(length), 0.0)
    @setting_off += detour / walking_speed + F64(ticks_to_turn) * tick_seconds
  }
}

pub fn Walk.x_of(self, place: Int) -> F64 {
  if @heading == :right { F64(place) } else { cupboard_width - F64(place) }
}

pub fn Walk.place_of(self, x: F64) -> Int {
  (if @heading == :right { x } else { cupboard_width - x }).round().to_int_clamped()
}

pub fn Walk.time_at(self, place: Int) -> F64 { @setting_off + F64(place) / walking_speed }

pub fn Walk.place_at(self, seconds: F64) -> Int {
  ((seconds - @setting_off) * walking_speed).ceil().to_int_clamped()
}

// Lays oak as far as `from`, and leaves the row empty from there to `to`.
pub fn Walk.open(edit self, edit room: Fittings, from: Int, to: Int) {
  (left, right) = @ends(@laid, from)
  if from > @laid { room.oak(@row, left, right) }
  @laid = to
  @next = to + shortest_oak
}

pub fn Walk.plank(edit self, edit room: Fittings, from: Int, to: Int, strength: Int) {
  @open(edit room, from, to)
  (left, right) = @ends(from, to)
  room.plank(@row, left, right, Grams(strength))
}

// It dips the way that he's heading.
pub fn Walk.seesaw(edit self, edit room: Fittings, from: Int, pin: Int, to: Int, balances: Int) {
  @open(edit room, from, to)
  (left, right) = @ends(from, to)
  room.seesaw(@row, left, right, Pivot { x: @x_of(pin), dips: @heading, balances: Grams(balances) })
}

pub fn Walk.put(edit self, kind: Kind, place: Int, grams: Grams, lane: Lane) {
  @props.push(Prop { kind, place, grams, lane })
}

pub fn Walk.finish(edit self, edit room: Fittings) {
  @open(edit room, far_wall, far_wall)
  for prop in @props {
    room.put(prop.kind, @row, @x_of(prop.place), prop.grams, lane: prop.lane)
  }
}

// Where something that would end at `place` should end, so as to leave no sliver of oak at the
// wall.
pub fn Walk.fitted(self, place: Int) -> Int {
  if @end == far_wall and place > far_wall - shortest_oak { far_wall } else { min(place, @end) }
}

fn Walk.ends(self, from: Int, to: Int) -> (F64, F64) {
  (min(@x_of(from), @x_of(to)), max(@x_of(from), @x_of(to)))
}
