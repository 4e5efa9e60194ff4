// The newt's own mind, such as it is. He walks until something stops him, and then turns round.
import ./body { Body, Tank }
import ./measures { Length, Specks }
import ./newt { Newt }
import ./shelf { Shelf }
import ./space { Side, cupboard_width }
import ./thing { Thing }

// Speeds are in millimeters a second.
pub const walking_speed = 135.0
const pushing_speed = 95.0
pub const ticks_to_turn = 40

// How far the tip of his nose is ahead of his middle.
pub fn nose_reach(length: Int) -> F64 { 0.42 * F64(length) }

// When he turns, `too_heavy` is the weight that he couldn't push, or none at a wall.
pub type Gait = walking | pushing | turning(ticks_left: Int, too_heavy: Specks?)

pub data Walker { body: Body, facing: Side, gait: Gait = :walking }

pub fn Walker.advance(
  edit self,
  newt: Newt,
  edit things: List<Thing>,
  shelves: [Shelf],
  tank: Tank,
) {
  // A shove only gives a thing speed.
  claim things.size == old things.size
  claim every i in 0..things.size { is_at_most_shoved((old things)[i], things[i]) }

  // He shoves only what's in his way and lighter than himself, so never jars that he fits between.
  claim every i in 0..things.size {
    identical(things[i], (old things)[i]) or can_push(old @body, newt, (old things)[i])
  }

  if @body.is_standing(shelves) {
    @amble(newt, edit things, shelves)
  } else {
    @gait = :walking
    if @body.place is :shelf(index) { @facing = shelves[index].downhill() else @facing }
  }

  @body.advance(shelves, tank, newt.length)
}

spec fn is_at_most_shoved(before: Thing, after: Thing) -> Bool {
  after.kind == before.kind
    and after.grams == before.grams
    and after.is_broken == before.is_broken
    and identical(after.body, Body { ..before.body, speed_x: after.body.speed_x })
}

spec fn can_push(body: Body, newt: Newt, thing: Thing) -> Bool {
  is_lighter = Int(thing.grams) * 10_000 < newt.length * newt.length * newt.length
  is_lighter and is_obstacle(body, newt, thing)
}

spec fn is_obstacle(body: Body, newt: Newt, thing: Thing) -> Bool {
  can_pass = match thing.lane {
    :back => true
    :middle => false
    :far(fits) | :near(fits) => newt.length <= fits
  }

  thing.body.place is :shelf(_) and thing.body.y == body.y and not thing.is_broken and not can_pass
}

// A thing is standing in his way, and his middle hasn't reached its middle.
spec fn is_ahead_of(walker: Walker, newt: Newt, thing: Thing, shelves: [Shelf]) -> Bool {
  is_standing = thing.body.place is :shelf(i) and 0 <= i < shelves.size and shelves[i].is_level()
  is_standing and is_obstacle(walker.body, newt, thing) and walker.distance_to(thing.body.x) > 0.0
}

// This is written apart from `nose_reach`.
spec fn is_up_against(walker: Walker, newt: Newt, thing: Thing, shelves: [Shelf]) -> Bool {
  is_ahead_of(walker, newt, thing, shelves)
    and walker.distance_to_edge(thing) <= 0.42 * F64(newt.length)
}

fn Walker.amble(edit self, newt: Newt, edit things: List<Thing>, shelves: [Shelf]) {
  // When he's up against a thing, he either turns, or pushes it along at his own speed.
  claim every i in 0..things.size {
    if is_up_against(old self, newt, (old things)[i], shelves) and @gait is not :turning(_, _) {
      @gait == :pushing and things[i].body.speed_x == @facing.sign * pushing_speed
    }
  }

  if @gait is :turning(ticks_left, too_heavy) and ticks_left > 0 {
    @gait = :turning(ticks_left - 1, too_heavy)
    return
  }

  row = @row_ahead(newt, things, shelves)
  if row.is_at_wall {
    @turn_round(none)
  } else if row.weight >= newt.weight() {
    @turn_round(row.weight)
  } else {
    @gait = if row.members.is_empty() { :walking } else { :pushing }
    @body.speed_x = @facing.sign * (if @gait == :walking { walking_speed } else { pushing_speed })
    for at, index in row.members {
      invariant every i in row.members[..at] { things[i].body.speed_x == @body.speed_x }

      things[index].shove(@body.speed_x)
    }
  }
}

fn Walker.turn_round(edit self, too_heavy: Specks?) {
  @facing = @facing.opposite()
  @gait = :turning(ticks_to_turn, too_heavy)
}

// Whether he'd push something from where he stands, at any length in this range.
pub fn Walker.could_push(
  self,
  shortest: Length,
  longest: Length,
  things: [Thing],
  shelves: [Shelf],
) -> Bool {
  for length in reverse shortest..=longest {
    newt = Newt(length: length)
    row = @row_ahead(newt, things, shelves)
    if row.members.is_empty() { break }  // A shorter newt would meet nothing either.
    if not row.is_at_wall and row.weight < newt.weight() { return true }
  }

  false
}

// What he'd have to push to take a step: the things at his nose, and any that those are touching.
type Row { members: List<Int> = [], weight: Specks = 0, is_at_wall: Bool = false }

fn Walker.row_ahead(self, newt: Newt, things: [Thing], shelves: [Shelf]) -> Row {
  claim every i in result.members {
    0 <= i < things.size
      and is_obstacle(@body, newt, things[i])
      and things[i].weight() <= result.weight
  }

  claim every i in 0..things.size {
    if is_up_against(self, newt, things[i], shelves) { result.members.has(i) }
  }

  var row = Row {}, reach = nose_reach(newt.length)
  obstacles = @obstacles(newt, things, shelves)
  for at, index in obstacles {
    invariant row.members == obstacles[..at] and reach >= nose_reach(newt.length)

    thing = things[index]
    if @distance_to_edge(thing) > reach { break }
    row.members.push(index)
    row.weight += thing.weight()
    reach = max(reach, @distance_to_edge(thing) + thing.kind.width)
  }

  wall = if @facing == :left { 0.0 } else { cupboard_width }
  row.is_at_wall = reach >= @distance_to(wall)
  row
}

// The things ahead that he can't slip past, with the nearest first. One that he overlaps is still
// ahead until his middle has reached its middle.
fn Walker.obstacles(self, newt: Newt, things: [Thing], shelves: [Shelf]) -> List<Int> {
  claim every i in result { 0 <= i < things.size and is_obstacle(@body, newt, things[i]) }
  claim every i in 0..things.size { result.has(i) == is_ahead_of(self, newt, things[i], shelves) }
  claim every far in 0..result.size {
    every near in 0..far {
      @distance_to_edge(things[result[near]]) <= @distance_to_edge(things[result[far]])
    }
  }

  var found = List<Int>()
  for index, thing in things {
    is_ahead = thing.body.y == @body.y and @distance_to(thing.body.x) > 0.0
    if is_ahead and thing.body.is_standing(shelves) and thing.is_in_way_of(newt.length) {
      found.push(index)
    }
  }

  found.sorted_by(index => @distance_to_edge(things[index]))
}

// This is negative for a place that's behind him.
fn Walker.distance_to(self, x: F64) -> F64 { (x - @body.x) * @facing.sign }

fn Walker.distance_to_edge(self, thing: Thing) -> F64 {
  @distance_to(thing.body.x) - thing.kind.width / 2.0
}
