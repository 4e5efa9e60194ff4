// Watches a game, and says which steps it took. This knows nothing of how the cupboard was made.
import ../play/events { events_between }
import ../play/puzzle { Puzzle, calls_for_charm }
import ../rules/cupboard { Cupboard }
import ../rules/gap { narrow_gaps }
import ../rules/space { ticks_per_second }
import ./step { Step, route_of }

pub data Review { route: List<Step>, holds: Int, risks_a_jar: Bool, end: Cupboard }

// Watches "Show me" until it ends, or for a minute.
pub fn review(puzzle: Puzzle) -> Review {
  var game = copy puzzle.start, notes = Notes {}, holds = 0, risks_a_jar = false
  while game.ending() is none and game.ticks < 60 * ticks_per_second {
    before = copy game
    game.tick(calls_for_charm(puzzle.solution, game))
    notes.watch(before, game)
    if game.newt.is_growing() and not before.newt.is_growing() { holds += 1 }
    risks_a_jar = risks_a_jar or has_squeezed(before, game) or shares_pale_board_with_jar(game)
  }

  Review { route: route_of(notes.steps()), holds, risks_a_jar, end: game }
}

// Pushing a thing off is only a step if that thing goes on to help.
type Note = step(Step) | pushed_off(thing: Int)
type Notes { seen: List<Note> = [], helpers: List<Int> = [] }

fn Notes.watch(edit self, before: Cupboard, after: Cupboard) {
  for index, thing in after.things {
    has_gone_over_edge =
      thing.body.place == :air and before.things[index].body.is_standing(after.shelves)
    if has_gone_over_edge { @seen.push(:pushed_off(index)) }
  }

  for index, shelf in after.shelves {
    if shelf.is_level() or not before.shelves[index].is_level() { continue }
    for thing in 0..before.things.size {
      if would_hold_without(before, index, thing) { @helpers.push(thing) }
    }
  }

  for event in events_between(before, after) {
    match event {
      :cracked(_, _) => @seen.push(:step(:crack))
      :tipped => @seen.push(:step(:tip))
      :stepped_over(_) => @seen.push(:step(:stride))
      else => {}
    }
  }

  if has_squeezed(before, after) { @seen.push(:step(:squeeze)) }
  if has_dropped(before, after) { @seen.push(:step(:drop)) }
}

fn Notes.steps(self) -> List<Step> {
  @seen.filter_map(note => match note {
    :step(step) => some(step)
    :pushed_off(thing) => if @helpers.has(thing) { some(Step.shove) } else { none }
  })
}

fn would_hold_without(game: Cupboard, shelf: Int, thing: Int) -> Bool {
  (body, weight) = (game.things[thing].body, game.things[thing].weight())
  if not body.is_on(shelf) { return false }
  board = game.shelves[shelf]
  leverage = game.leverage_on(shelf) - board.leverage_of(weight, body.x)
  board.would_hold(game.load_on(shelf) - weight, leverage)
}

fn has_squeezed(before: Cupboard, after: Cupboard) -> Bool {
  (was, now) = (before.walker.body, after.walker.body)
  after.things.any(jar => {
    has_passed = jar.body.y == now.y and (was.x < jar.body.x) != (now.x < jar.body.x)
    has_passed and jar.lane is :near(fits) and not jar.is_broken and after.newt.length <= fits
  })
}

fn has_dropped(before: Cupboard, after: Cupboard) -> Bool {
  (was, now) = (before.walker.body, after.walker.body)
  now.place == :air
    and was.is_standing(after.shelves)
    and narrow_gaps(after.shelves).any(gap => gap.y == was.y and gap.left < now.x < gap.right)
}

fn shares_pale_board_with_jar(game: Cupboard) -> Bool {
  :shelf(index) = game.walker.body.place else return false
  game.shelves[index].is_pale()
    and game.things.any(thing => thing.kind == :jar and thing.body.is_on(index))
}
