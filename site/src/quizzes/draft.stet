// Makes a cupboard and its solution from a seed. It lays a row, plays the game so far to see where
// he comes down, and lays the next row there. Many drafts are no good, which standards.stet finds
// out.
import ../play/puzzle { Puzzle, calls_for_charm }
import ../rules/body { Tank, rim_y }
import ../rules/cupboard { Cupboard }
import ../rules/space { Side, row_height, tick_seconds, ticks_per_second }
import ./furnishing { furnish }
import ./plan { NoRoom, Plan, round_up }
import ./step { Step, route_of }
import ./walk { Walk, far_wall }

// `route` is the one that was intended, which the brief gives.
pub data Draft { quiz: Puzzle, route: List<Step> }

// This stands in for the tank until it's known where he comes down.
const no_tank = Tank { left: 0.0, right: 0.0 }

pub fn draft(seed: Int, title: Str) -> Draft {
  var plan = Plan(seed), rows: List<Int> = [1, 2, 3, 4]
  for _ in 0..plan.pick(0, 3) { rows.remove(plan.pick(0, rows.size - 1)) }

  (newt_x, facing) = lay_top(edit plan)
  var barrier_x: F64? = none
  for row in rows {
    game = fallen_to(F64(row) * row_height, plan.room.finish(newt_x, facing, no_tank), plan)
    barrier_x = lay_row(edit plan, row, game, barrier_x)
  }

  if plan.needs_board_under { fail NoRoom {} }

  unfurnished = plan.room.finish(newt_x, facing, no_tank)
  end = fallen_to(rim_y, unfurnished, plan)
  furnish(edit plan, unfurnished)
  start = plan.room.finish(newt_x, facing, tank_under(edit plan, end.walker.body.x))
  (route, par) = (route_of(plan.steps), round_up(plan.length + 5, 5))
  Draft { quiz: Puzzle { title, brief: brief_for(route), par, solution: plan.cues, start }, route }
}

fn pick_side(edit plan: Plan) -> Side {
  if plan.one_in(2) { :left } else { :right }
}

// The top has no way down until he has grown. Returns where he starts, and which way he faces.
fn lay_top(edit plan: Plan) -> (F64, Side) {
  var walk = Walk { row: 0, heading: pick_side(edit plan) }
  (x, facing) = (walk.x_of(plan.pick(60, 220)), pick_side(edit plan))
  walk.arrive(x, facing, plan.length, 0.0)
  if plan.one_in(3) { add_jars_to_pass(edit plan, edit walk) }
  add_way_down(edit plan, edit walk)
  walk.finish(edit plan.room)
  (x, facing)
}

// In `game` he's just landing on the row. A gap that he should stride over mustn't be a short cut,
// so the row below it has a barrier. This returns where that goes.
fn lay_row(edit plan: Plan, row: Int, game: Cupboard, barrier_x: F64?) -> F64? {
  (x, facing) = (game.walker.body.x, game.walker.facing)
  seconds = F64(game.ticks) * tick_seconds

  // He heads for the side with more room, unless he has to walk out of a thing that fell with him.
  fallen = game.things.first_where(it => it.lane == :middle and it.body.place is not :shelf(_))
  var walk = Walk(row, facing, x, barrier_x)
  if fallen is none and walk.end - walk.place_of(x) < walk.place_of(x) - walk.back {
    walk = Walk(row, facing.opposite(), x, barrier_x)
  }

  walk.arrive(x, facing, plan.length, seconds)
  plan.wait_until(seconds)
  var next_barrier_x: F64? = none
  if plan.needs_board_under and fallen is some(thing) {
    plan.add_board_under(edit walk, thing)
  } else {
    if walk.end - walk.next > 330 and plan.one_in(2) { add_jars_to_pass(edit plan, edit walk) }
    if walk.end - walk.next > 380 and plan.one_in(2) {
      plan.add_stride(edit walk)
      next_barrier_x = walk.x_of(walk.laid + 10)
    }

    add_way_down(edit plan, edit walk)
  }

  walk.finish(edit plan.room)
  next_barrier_x
}

fn add_jars_to_pass(edit plan: Plan, edit walk: Walk) {
  if plan.one_in(2) { plan.add_pair(edit walk) } else { plan.add_frail_board(edit walk) }
}

fn add_way_down(edit plan: Plan, edit walk: Walk) {
  match plan.pick(1, if walk.row == 0 { 3 } else { 4 }) {
    1 => plan.add_weak_board(edit walk)
    2 => plan.add_seesaw(edit walk)
    3 => plan.add_shove(edit walk)
    else => plan.add_drop(edit walk)
  }
}

fn fallen_to(y: F64, take game: Cupboard, plan: Plan) -> Cupboard {
  while game.walker.body.y < y {
    if game.ticks > 45 * ticks_per_second { fail NoRoom {} }
    game.tick(calls_for_charm(plan.cues, game))
  }

  game
}

fn tank_under(edit plan: Plan, x: F64) -> Tank {
  width = min(round_up(max(plan.length, 190) + plan.pick(20, 80), 10), 300)
  left = (x.round().to_int_clamped() - width / 2).clamp(10, far_wall - 10 - width)
  Tank { left: F64(left), right: F64(left + width) }
}

fn brief_for(route: [Step]) -> Text {
  "Pencils down, wands up. He has to {route.map(step => step.name).join(", ")} and splash."
}
