// Positions are in millimeters, from the left end of the cupboard's top, with y pointing down.

pub const cupboard_width = 800.0
pub const row_height = 200.0
pub const floor_y = 1130.0

// The game moves in ticks of a fixed length, so it plays the same at any frame rate.
pub const ticks_per_second = 120
pub const tick_seconds = 1.0 / F64(ticks_per_second)

pub table Side | sign: F64 {
  left         | -1.0
  right        | 1.0
}

pub fn Side.opposite(self) -> Side {
  if self == :left { :right } else { :left }
}
