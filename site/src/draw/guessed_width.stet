// The tests and tools/choose_seeds have no browser to measure writing, so they use this.

// Each letter is `breadth` times as wide as its font is high. In Arial, that's about 0.46.
pub fn guessed_width(text: Str, font: F64, breadth: F64) -> F64 {
  F64(text.char_count()) * font * breadth
}

expect guessed_width("✕ fits 19 cm", 20.0, 0.5) == 120.0
