import ../play/puzzle { Puzzle }
import ./first_term
import ./second_term

// Saved stars go by a lesson's position here, so add new lessons at the end.
pub const lessons: List<Puzzle> = [
  first_term.weak_spot(),
  first_term.twice_the_length(),
  first_term.between_the_jars(),
  first_term.tipping_point(),
  first_term.pick_your_moment(),
  first_term.long_stride(),
  second_term.tread_lightly(),
  second_term.dead_weight(),
  second_term.soft_landing(),
  second_term.avalanche(),
  second_term.counterweight(),
  second_term.final_exam(),
]
