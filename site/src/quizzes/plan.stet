// A quiz in the making, and the obstacles that go into it. Each obstacle is sized for the newt that
// "Show me" will have by then. Some set a limit on his length, and the others ask for more than the
// last limit, so he has to grow in stages.
import random { Rng }
import ../play/puzzle { Cue }
import ../rules/fittings { Fittings, jar_grams }
import ../rules/measures { Grams, shown_grams, specks, starting_length, weight_at }
import ../rules/newt { Newt }
import ../rules/space { tick_seconds }
import ../rules/thing { Kind, Lane, Thing }
import ./step { Step }
import ./walk { Walk, far_wall, shortest_oak }

// The seed asked for more than fits.
pub data NoRoom {}

// A narrower hole would be a marked gap.
const shortest_board = 200
const longest_newt = 250

pub type Plan {
  rng: Rng,
  pub room: Fittings = Fittings(),
  pub readonly cues: List<Cue> = [],
  pub readonly steps: List<Step> = [],
  pub readonly length: Int = starting_length,
  limit: Int = starting_length,  // The last limit on his length that he passed.
  free_at: F64 = 0.5,            // When he can next be grown, in seconds.

  // Whether he has shoved a thing off that has no board to land on yet.
  pub readonly needs_board_under: Bool = false,
}

pub fn Plan.new(seed: Int) -> Plan { Plan { rng: random.new(seed) } }

// Every choice is made here, by `below`, which Stet keeps the same from one release to the next.
pub fn Plan.pick(edit self, low: Int, high: Int) -> Int { low + @rng.below(high - low + 1) }

pub fn Plan.one_in(edit self, odds: Int) -> Bool { @pick(1, odds) == 1 }

pub fn Plan.wait_until(edit self, seconds: F64) { @free_at = max(@free_at, seconds) }

pub fn Plan.add_pair(edit self, edit walk: Walk) {
  place = walk.next + @pick(60, 110)
  @limit = round_up(@length + @pick(4, 16), 5)
  for lane in [Lane.far(@limit), :near(@limit)] { walk.put(:jar, place, jar_grams, lane) }
  walk.next = place + 70
  @wait_until(walk.time_at(place + 45))
  @steps.push(:squeeze)
}

// A pale board with jars on it, which he has to cross without cracking it.
pub fn Plan.add_frail_board(edit self, edit walk: Walk) {
  from = walk.next + @pick(0, 30)
  (to, jars) = (from + @pick(shortest_board, 240), @pick(1, 3))
  @limit = @length + @pick(4, 16)
  walk.plank(edit @room, from, to, grams_at(@limit) + jars * Int(jar_grams))
  for jar in 0..jars {
    walk.put(:jar, (from + to) / 2 + 31 * (2 * jar + 1 - jars), jar_grams, :back)
  }

  @wait_until(walk.time_at(to + 10))
}

pub fn Plan.add_stride(edit self, edit walk: Walk) {
  fits = round_up(@next_demand() - 5, 10)
  @grow_to(fits + 2)
  from = max(walk.next, walk.place_at(@free_at)) + @pick(0, 30)
  walk.open(edit @room, from, from + fits / 2)
  @steps.push(:stride)
}

pub fn Plan.add_drop(edit self, edit walk: Walk) {
  @limit = round_up(@length + @pick(4, 14), 10)
  from = @place_for(walk, @limit / 2 + shortest_oak)
  walk.open(edit @room, from, from + @limit / 2)
  @steps.push(:drop)
}

// Sometimes there are books at the back, which do part of the work.
pub fn Plan.add_weak_board(edit self, edit walk: Walk) {
  from = @place_for(walk, shortest_board)
  to = walk.fitted(from + @pick(shortest_board, 280))
  books = if @one_in(3) { 50 * @pick(3, 12) } else { 0 }
  walk.plank(edit @room, from, to, @grow_for_weight() + books)
  if books > 0 { walk.put(:book, to - 62, Grams(books), :back) }
  @steps.push(:crack)
}

pub fn Plan.add_seesaw(edit self, edit walk: Walk) {
  (short_arm, long_arm) = (@pick(70, 90), @pick(160, 220))
  from = @place_for(walk, short_arm + long_arm + 100)
  pin = from + short_arm
  walk.seesaw(edit @room, from, pin, pin + long_arm, @grow_for_weight())
  @steps.push(:tip)
}

// He pushes something into a hole, which may be a marked gap, and follows it down.
pub fn Plan.add_shove(edit self, edit walk: Walk) {
  kind: Kind = if @one_in(3) { :book } else { :iron }
  place = @place_for(walk, 340) + 90
  walk.put(kind, place, Grams(@grow_for_weight()), :middle)
  @steps.push(:shove)
  @needs_board_under = true

  (edge, fits) = (place + @pick(55, 70), round_up(@length + @pick(4, 14), 10))
  is_gap_possible = F64(fits / 2) > kind.width + 5.0 and edge + fits / 2 <= walk.end - shortest_oak
  if is_gap_possible and @one_in(2) {
    walk.open(edit @room, edge, edge + fits / 2)
    @limit = fits
    @steps.push(:drop)
  } else {
    if walk.end < far_wall and edge + shortest_board > walk.end { fail NoRoom {} }
    walk.open(edit @room, edge, walk.fitted(edge + shortest_board))
  }
}

// A board that bears the thing that he pushed, but not both of them. He may have to grow first.
pub fn Plan.add_board_under(edit self, edit walk: Walk, thing: Thing) {
  (place, grams) = (walk.place_of(thing.body.x), Int(thing.grams))
  first = max(walk.back, shortest_oak)
  @needs_board_under = false
  his_share = if @one_in(2) {
    @grow_for_weight()
  } else {
    round_up(grams * @pick(50, 85) / 100, 10)
  }

  if @one_in(3) {
    (behind, ahead) = (@pick(70, 100), @pick(110, 130))
    (pin, to) = (place - behind, place + ahead)
    if pin - 80 < first or to + 100 > walk.end { fail NoRoom {} }
    walk.seesaw(edit @room, pin - 80, pin, to, his_share + grams * behind / (behind + ahead))
    @steps.push(:tip)
  } else {
    (from, to) = (place - @pick(80, 130), walk.fitted(place + @pick(130, 280)))
    if from < first or to - from < shortest_board { fail NoRoom {} }
    walk.plank(edit @room, from, to, his_share + grams)
    @steps.push(:crack)
  }
}

// Somewhere ahead of him for an obstacle of this width to begin.
fn Plan.place_for(edit self, walk: Walk, width: Int) -> Int {
  if walk.next + width > walk.end { fail NoRoom {} }
  @pick(walk.next, walk.end - width)
}

// A length that he hasn't reached, and couldn't have had at the last limit.
fn Plan.next_demand(edit self) -> Int {
  demand = max(@length + 8, @limit) + if @cues.is_empty() { @pick(8, 45) } else { @pick(6, 22) }
  if demand > longest_newt { fail NoRoom {} }
  demand
}

// Picks some grams for him to outweigh, and grows him until he does, with a little to spare.
fn Plan.grow_for_weight(edit self) -> Int {
  grams = grams_at(@next_demand())
  var length = @length
  while weight_at(length) <= specks(Grams(grams)) { length += 1 }
  @grow_to(length + 2)
  grams
}

// Each hold has a clear pause before and after it, so that it can be a little early or late.
fn Plan.grow_to(edit self, length: Int) {
  at = (@free_at * 10.0 + 3.0).ceil() / 10.0
  var newt = Newt(length: @length), ticks = 0
  while newt.length < length {
    newt.grow(true)
    ticks += 1
  }

  @cues.push(Cue { at, length })
  @length = length
  @free_at = at + F64(ticks) * tick_seconds + 0.3
}

// About what he weighs at this length, as a round figure for a label.
fn grams_at(length: Int) -> Int { round_up(shown_grams(weight_at(length)), 10) }

pub fn round_up(number: Int, multiple: Int) -> Int { number.ceil_div(multiple) * multiple }
