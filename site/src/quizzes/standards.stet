// What each quiz has to live up to. Most of it is found out by playing.
import ../play/marks { mark }
import ../play/puzzle { Cue, Puzzle, calls_for_charm }
import ../rules/cupboard { Cupboard }
import ../rules/measures { starting_length }
import ../rules/shelf { Shelf }
import ../rules/space { cupboard_width, row_height }
import ../rules/thing { Thing }
import ./review { review }

pub table Grade | kinds: Int | holds: Int {
  easy          | 2          | 1
  middling      | 3          | 2
  hard          | 4          | 3
}

pub table grade_of(number: Int) -> Grade {
  1..=5  => :easy
  6..=20 => :middling
  else   => :hard
}

pub type Fault =
  | bare
  | overlapping
  | swings_too_far
  | too_few_kinds
  | too_few_holds
  | risks_no_jar
  | loose_par
  | unfair
  | gives_by_itself
  | won_by_holding_on

// This leaves out `is_won_by_one_hold`, which takes a hundred games or so.
pub fn fault_in(quiz: Puzzle, grade: Grade) -> Fault? {
  if is_bare(quiz.start) { return :bare }
  if has_overlap(quiz.start) { return :overlapping }
  if quiz.start.shelves.any(shelf => swings_too_far(shelf, quiz.start)) { return :swings_too_far }

  shown = review(quiz)
  if shown.route.size < grade.kinds { return :too_few_kinds }
  if shown.holds < grade.holds { return :too_few_holds }
  if grade != :easy and not shown.risks_a_jar { return :risks_no_jar }
  if quiz.par > shown.end.newt.length + 10 { return :loose_par }
  if not is_fair(quiz) { return :unfair }

  idle = quiz.played([], 60)
  is_untouched = idle.shelves == quiz.start.shelves and idle.things == quiz.start.things
  if idle.walker.body.y != 0.0 or not is_untouched { return :gives_by_itself }

  held = quiz.played([Cue { at: 0.0, length: 400 }], 60)
  if held.ending() is some(:wedged | :missed) { none } else { :won_by_holding_on }
}

fn is_fair(quiz: Puzzle) -> Bool {
  [(0.0, 0), (-0.2, 0), (0.2, 0), (0.0, 3)].all(((lateness, excess)) => {
    is_won_when_off(quiz, lateness, excess)
  })
}

// Whether the holds still earn three stars if they start some seconds late, and stop some
// millimeters longer.
pub fn is_won_when_off(quiz: Puzzle, lateness: F64, excess: Int) -> Bool {
  cues = quiz.solution.map(cue => Cue { at: cue.at + lateness, length: cue.length + excess })
  mark(quiz.played(cues, 45), quiz.par).stars() == 3
}

// Whether any single hold from that time earns three stars, however long he's then left. One that
// goes past par could only do so if never letting go did.
pub fn is_won_by_one_hold(quiz: Puzzle, at: F64 = 0.0) -> Bool {
  for length in reverse starting_length + 1..=quiz.par {
    if mark(played_out(quiz, Cue { at, length }), quiz.par).stars() == 3 { return true }
  }

  false
}

// Plays until the end, a broken jar, or he has paced there and back with nothing happening.
fn played_out(quiz: Puzzle, cue: Cue) -> Cupboard {
  var game = copy quiz.start, idle_turns = 0
  while game.ending() is none and game.jars().broken == 0 and idle_turns < 3 {
    facing = copy game.walker.facing
    game.tick(calls_for_charm([cue], game))
    is_busy = game.walker.gait == :pushing or game.walker.body.place == :air
    if is_busy or game.newt.length < cue.length {
      idle_turns = 0
    } else if game.walker.facing != facing {
      idle_turns = if game.are_things_at_rest() { idle_turns + 1 } else { 0 }
    }
  }

  game
}

fn is_bare(start: Cupboard) -> Bool {
  rows = Set.of(start.shelves.map(shelf => shelf.y.to_int_clamped()))
  rows.size < 5 or start.jars().whole < 6
}

// The walls count too.
fn has_overlap(start: Cupboard) -> Bool {
  boards = start.shelves.map(shelf => Span { y: shelf.y, left: shelf.left, right: shelf.right })
  things = start.things.filter(thing => thing.lane is not :far(_)).map(span_of)
  do_overlap(boards) or do_overlap(things)
}

type Span { y: F64, left: F64, right: F64 }

// A pair's jars are drawn to either side of where they stand.
fn span_of(thing: Thing) -> Span {
  half = if thing.lane is :near(_) | :far(_) { thing.kind.width } else { thing.kind.width / 2.0 }
  Span { y: thing.body.y, left: thing.body.x - half, right: thing.body.x + half }
}

fn do_overlap(spans: [Span]) -> Bool {
  for index, span in spans {
    if not (0.0 <= span.left < span.right <= cupboard_width) { return true }
    if spans[..index].any(it => it.y == span.y and it.left < span.right and span.left < it.right) {
      return true
    }
  }

  false
}

// These are a little over the sizes that are drawn.
const board_thickness = 30.0
const jar_height = 122.0
const iron_height = 86.0

// Whether a blue board, once tipped, would reach another row, or a thing that stands there.
fn swings_too_far(shelf: Shelf, start: Cupboard) -> Bool {
  if shelf.pivot is none { return false }
  tipped = shelf.fully_tipped()
  for millimeters in 0..=800 {
    x = F64(millimeters)
    if not tipped.spans(x) { continue }
    y = tipped.surface_at(x)
    if not y.is_near(shelf.y, row_height - board_thickness) { return true }
    for thing in start.things {
      (span, height) = (span_of(thing), if thing.kind == :jar { jar_height } else { iron_height })
      is_below = span.y > shelf.y and span.left <= x <= span.right
      if is_below and y + board_thickness > span.y - height { return true }
    }
  }

  false
}
