import ./measures { Grams, Specks, specks, specks_per_gram }
import ./space { Side, tick_seconds }

// Even oak gives way under a full-grown newt, so he can't be stranded for good.
pub const oak_strength: Grams = 5000

// Angles are in radians.
const full_tilt = 0.5
const tilt_per_second = 1.8

// The pin that a tipping board turns on. It can dip to one side only, and its counterweight just
// balances `balances` grams at the very end of that side.
pub data Pivot { x: F64, dips: Side, balances: Grams }

pub type Shelf {
  pub readonly left: F64,
  pub readonly right: F64,
  pub readonly y: F64,
  pub readonly strength: Grams,
  pub readonly pivot: Pivot?,
  pub readonly tilt: F64 = 0.0,
  pub readonly is_broken: Bool = false,
}
  claim 0.0 <= @tilt <= full_tilt

pub fn Shelf.new(left: F64, right: F64, y: F64, strength: Grams, pivot: Pivot? = none) -> Shelf {
  Shelf { left, right, y, strength, pivot }
}

// Carries a load for one tick. `leverage` is the sum of `leverage_of` for all that's on the shelf.
// A board that has begun to tip goes all the way, and stays there as a slide.
pub fn Shelf.bear(edit self, load: Specks, leverage: F64) {
  claim @is_broken == (old @is_broken or load > specks(@strength))
  claim @strength == old @strength
  claim @is_tipped()
    == (old @is_tipped()
      or (not @is_broken and @pivot is some(pin) and leverage > F64(pin.balances)))

  if @would_break(load) { @is_broken = true }
  if @is_broken or @pivot is none { return }
  if @is_tipped() or @would_tip(leverage) {
    @tilt = min(@tilt + tilt_per_second * tick_seconds, full_tilt)
  }
}

// Whether it would be level after `bear`.
pub fn Shelf.would_hold(self, load: Specks, leverage: F64) -> Bool {
  @is_level() and not @would_break(load) and not @would_tip(leverage)
}

fn Shelf.would_break(self, load: Specks) -> Bool { load > specks(@strength) }

fn Shelf.would_tip(self, leverage: F64) -> Bool {
  @pivot is some(pivot) and leverage > F64(pivot.balances)
}

// The board as it ends up once it has tipped. One with no pin can't, and is as it was.
pub fn Shelf.fully_tipped(self) -> Shelf {
  if @pivot is none { self } else { Shelf { ..self, tilt: full_tilt } }
}

// How many grams at the dipping end would turn the board as hard as this weight does at x.
pub fn Shelf.leverage_of(self, weight: Specks, x: F64) -> F64 {
  pivot = @pivot else return 0.0
  end = if pivot.dips == :left { @left } else { @right }
  F64(weight) / F64(specks_per_gram) * (x - pivot.x) / (end - pivot.x)
}

// A blue board is oak too, under its paint.
pub fn Shelf.is_oak(self) -> Bool { @strength == oak_strength }
pub fn Shelf.is_pale(self) -> Bool { @strength < oak_strength }

pub fn Shelf.is_tipped(self) -> Bool { @tilt > 0.0 }
pub fn Shelf.is_swinging(self) -> Bool { 0.0 < @tilt < full_tilt }
pub fn Shelf.is_level(self) -> Bool { not @is_broken and not @is_tipped() }

// The way that things slide, if they do.
pub fn Shelf.downhill(self) -> Side? {
  if @is_tipped() { @pivot?.dips } else { none }
}

// Whether the board is above or below x. Its ends draw in as it tips.
pub fn Shelf.spans(self, x: F64) -> Bool {
  if @is_broken { return false }
  if @pivot is some(pivot) and @is_tipped() {
    return @left <= pivot.x + (x - pivot.x) / @tilt.cos() <= @right
  }

  @left <= x <= @right
}

pub fn Shelf.surface_at(self, x: F64) -> F64 {
  pivot = @pivot else return @y
  @y + (x - pivot.x) * pivot.dips.sign * @tilt.tan()
}
