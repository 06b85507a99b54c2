// Lengths in a drawing, which are written to a tenth of a pixel.

pub const picture_width = 960

pub type Pixels = Decimal(1)

// Rounds to the nearest tenth, and a tie goes up.
pub fn pixels(length: F64) -> Pixels {
  scaled = length * 10.0
  tenths = scaled.round_half_ceiling().to_int() else panic("a length in a drawing is finite")

  // Scaling can make a tie of a length that's just under one. `mul_add` shows if it did.
  is_under_tie = length.mul_add(10.0, 0.5 - F64(tenths)) < 0.0
  Pixels.units(if is_under_tie { tenths - 1 } else { tenths })
}

// A place that's rounded wrongly would be right beside a tie.
test "every place in a picture is rounded just as it would be printed" {
  for twentieths in 0..=picture_width * 20 {
    near = F64(twentieths) / 20.0
    for length in [near.nextafter(0.0), near, near.nextafter(F64.infinity())] {
      expect pixels(length).text() == length.to_fixed(1)
    }
  }
}
