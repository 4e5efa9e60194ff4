// The jars that are only there for show. They stand on oak, clear of all that falls in "Show me".
import ../play/puzzle { Cue, calls_for_charm }
import ../rules/cupboard { Cupboard }
import ../rules/space { cupboard_width, row_height }
import ./plan { Plan }

// How near the middle of something that's falling may come to a shelf's end, or a jar's middle.
const clearance = 110.0

pub fn furnish(edit plan: Plan, start: Cupboard) {
  falls = falls_in(start, plan.cues)
  for row in 1..=4 {
    y = F64(row) * row_height
    passing = falls.filter(point => y - 130.0 < point.y < y + 60.0).map(point => point.x)
    if start.shelves.any(shelf => shelf.y == y) {
      for x in [50.0, 115.0, 685.0, 750.0] {
        is_free = has_room_for_jar(start, x, y) and passing.all(it => not it.is_near(x, clearance))
        if is_free and not plan.one_in(5) { plan.room.jars(row, [x]) }
      }
    } else {
      add_jar_shelves(edit plan, row, passing)
    }
  }
}

// There's one on the side with more room, and sometimes one on the other.
fn add_jar_shelves(edit plan: Plan, row: Int, passing: [F64]) {
  on_left = (passing.min() else panic("he falls past every empty row")) - clearance
  on_right =
    cupboard_width - (passing.max() else panic("he falls past every empty row")) - clearance
  (left, right) = (min(on_left, F64(plan.pick(150, 300))), min(on_right, F64(plan.pick(150, 300))))
  has_both = min(left, right) >= 140.0 and plan.one_in(3)
  if has_both or on_left >= on_right { plan.room.jar_shelf(row, 0.0, left.floor()) }
  if has_both or on_left < on_right {
    plan.room.jar_shelf(row, cupboard_width - right.floor(), cupboard_width)
  }
}

fn has_room_for_jar(start: Cupboard, x: F64, y: F64) -> Bool {
  is_on_oak = start.shelves.any(shelf => {
    is_under = shelf.y == y and shelf.left + 35.0 <= x <= shelf.right - 35.0
    is_under and shelf.is_oak() and shelf.pivot is none
  })

  is_on_oak and not start.things.any(thing => thing.body.y == y and thing.body.x.is_near(x, 100.0))
}

type Point { x: F64, y: F64 }

// Every place where he or a thing is in the air. The cues have to get him out of the cupboard.
fn falls_in(take game: Cupboard, cues: [Cue]) -> List<Point> {
  var points = List<Point>()
  while not game.walker.body.has_left_cupboard() {
    game.tick(calls_for_charm(cues, game))
    for body in game.things.map(thing => thing.body) + [game.walker.body] {
      if body.place == :air { points.push(Point { x: body.x, y: body.y }) }
    }
  }

  points
}
