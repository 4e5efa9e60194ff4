import ./measures { Length, Specks, greatest_length, starting_length, weight_at }

// The charm starts gently, so that even a slow tap adds just one millimeter.
table ticks_per_millimeter(ticks_charmed: Int) -> Int {
  0..=23  => 24
  24..=35 => 12
  36..=47 => 6
  else    => 3
}

// He has no field for his weight, so it can't fall out of step with his length. Only this file can
// change his length.
pub type Newt { pub readonly length: Length = starting_length, ticks_charmed: Int = 0 }

pub fn Newt.new(length: Length = starting_length) -> Newt { Newt { length } }

pub fn Newt.weight(self) -> Specks {
  claim result == @length * @length * @length

  weight_at(@length)
}

pub fn Newt.is_growing(self) -> Bool { @ticks_charmed > 0 }

// Lets one tick pass, with or without the charm on him.
pub fn Newt.grow(edit self, is_charmed: Bool) {
  claim old @length <= @length <= old @length + 1
  claim if not is_charmed { @length == old @length }
  claim if is_charmed and not old @is_growing() and old @length < 400 { @length > old @length }

  if not is_charmed or @length == greatest_length {
    @ticks_charmed = 0
    return
  }

  if not @is_growing() or @ticks_charmed % ticks_per_millimeter(@ticks_charmed) == 0 {
    @length += 1
  }

  @ticks_charmed += 1
}

test "the charm adds 4 mm in its first 0.4 seconds, then 4 cm a second, and stops at 40 cm" {
  var newt = Newt()
  for _ in 0..48 { newt.grow(true) }
  expect newt.length == 104
  for _ in 0..120 { newt.grow(true) }
  expect newt.length == 144
  for _ in 0..1200 { newt.grow(true) }
  expect newt.length == 400 and not newt.is_growing()
}

test "a tap of up to a fifth of a second adds one millimeter" {
  var newt = Newt()
  for _ in 0..each(1, 15, 24) { newt.grow(true) }
  expect newt.length == 101
}
