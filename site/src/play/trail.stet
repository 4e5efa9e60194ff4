// Where he has been, so that Back can return him there.
import ../rules/cupboard { Cupboard }

pub type Trail {
  pub readonly start: Cupboard,

  // The game as it was at each of his landings on a shelf, with the latest last.
  pub readonly landings: List<Cupboard> = [],

  // Whether he has gone back, and no tick has passed since.
  pub readonly has_just_gone_back: Bool = false,
}

pub fn Trail.new(start: Cupboard) -> Trail { Trail { start } }

pub fn Trail.follow_tick(edit self, before: Cupboard, after: Cupboard) {
  @has_just_gone_back = false
  if before.walker.body.place == :air and after.walker.body.place is :shelf(_) {
    @landings.push(after)
  }
}

// Returns the game at his last landing, or at the one before it if he has only just gone back.
pub fn Trail.go_back(edit self) -> Cupboard {
  if @has_just_gone_back { _ = @landings.pop() }
  @has_just_gone_back = true
  @landings.last() else @start
}
