// Lengths and weights are whole numbers, so the cube law is exact and no rounding decides whether a
// shelf breaks.

pub const starting_length = 100
pub const greatest_length = 400

// A speck is what a newt one millimeter long would weigh. That makes a 10 cm newt 100 g.
pub const specks_per_gram = 10_000

// A newt's length from nose to tail, in millimeters.
pub type Length = Int where starting_length <= it <= greatest_length
pub type Grams = u16
pub type Specks = Int

pub fn weight_at(length: Length) -> Specks { length * length * length }

pub fn specks(grams: Grams) -> Specks { Int(grams) * specks_per_gram }

// This rounds up, so that a load never reads as within a shelf's strength when it's over it.
pub fn shown_grams(weight: Specks) -> Int { weight.ceil_div(specks_per_gram) }

pub fn weight_text(weight: Specks) -> Text { "{shown_grams(weight).with_commas()} g" }

pub fn length_text(millimeters: Int) -> Text { "{(F64(millimeters) / 10.0).to_fixed(1)} cm" }

// The same as length_text, but a label has no room for a needless ".0".
pub fn short_length_text(millimeters: Int) -> Text { length_text(millimeters).replace(".0", "") }

pub proof fn twice_as_long_is_eight_times_as_heavy(short: Length, long: Length) {
  claim if long == 2 * short { weight_at(long) == 8 * weight_at(short) }
}

pub proof fn longer_is_heavier(short: Length, long: Length) {
  claim if short < long { weight_at(short) < weight_at(long) }
}

pub proof fn rounding_never_hides_an_overload(load: Specks, strength: Grams) {
  claim (shown_grams(load) > strength) == (load > specks(strength))
}

expect weight_text(weight_at(100)) == "100 g"
expect weight_text(weight_at(101)) == "104 g"
expect weight_text(weight_at(200)) == "800 g"
expect weight_text(weight_at(400)) == "6,400 g"
expect length_text(200) == "20.0 cm"
expect short_length_text(200) == "20 cm" and short_length_text(205) == "20.5 cm"

test "every length up to the cupboard's width reads as its exact millimeters" {
  for millimeters in 0..=800 {
    (whole, tenths) = (millimeters / 10, millimeters % 10)
    expect length_text(millimeters) == "{whole}.{tenths} cm"
    expect short_length_text(millimeters)
      == if tenths == 0 { "{whole} cm" } else { "{whole}.{tenths} cm" }
  }
}
