import json { Json }
import ./marks { Stars }

// The most stars that one game has earned in each of a list of puzzles, by position from 0.
pub data Gradebook { best: Map<Int, Stars> = Map() }
pub Gradebook is Json

pub fn Gradebook.stars(self, position: Int) -> Stars { @best.get(position) else 0 }

pub fn Gradebook.record(edit self, position: Int, stars: Stars) {
  claim @stars(position) == max(stars, old @stars(position))
  claim every other: Int {
    other == position or @stars(other) == (old self).stars(other)
  }

  if stars > @stars(position) { @best[position] = stars }
}

pub fn Gradebook.total(self, puzzle_count: Size) -> Int {
  List.filled_by(puzzle_count, position => Int(@stars(position))).sum()
}

// One star is a pass.
pub fn Gradebook.passed(self, puzzle_count: Size) -> Int {
  List.filled_by(puzzle_count, position => @stars(position)).count(stars => stars > 0)
}

pub fn Gradebook.first_unfinished(self, puzzle_count: Size) -> Int? {
  claim if result is some(it) { 0 <= it < puzzle_count and @stars(it) == 0 }
  claim every earlier in 0..(result else puzzle_count) { @stars(earlier) > 0 }

  for position in 0..puzzle_count {
    if @stars(position) == 0 { return position }
  }

  none
}
