// The arguments are the strike, the true dip and the section's trend.
test apparent_dip {
  0, 45, 45    => 35.3
  0, 60, 30    => 40.9
  0, 30, 60    => 26.6
  350, 60, 20  => 40.9
  210, 60, 60  => 40.9
  30, 45, 120  => 45
  30, 45, 300  => 45
  30, 45, 210  => 0
  30, 0, 75    => 0
  30, 90, 30   => 0
  30, 90, 30.1 => 90
}

test dips_toward {
  0, 45, 90   => :end
  0, 45, 270  => :start
  180, 45, 90 => :start
  350, 45, 10 => :end
  0, 45, 180  => none
  0, 0, 90    => none
  0, 90, 90   => none
}

// A model that shares no formula with the code: walk a metre along the section, and find how far
// the bed has dropped from how far that went in the dip direction.
fn plunge(strike: Int, dip: Int, section: Trend) -> F64 {
  (walk, downhill) = (F64(section).to_radians(), F64(strike + 90).to_radians())
  progress = walk.sin() * downhill.sin() + walk.cos() * downhill.cos()
  (progress * F64(dip).to_radians().tan()).atan().to_degrees()
}

fn check_against_model(strike: Azimuth, dip: Dip, section: Trend) {
  expected = plunge(strike, dip, section)
  expect (F64(apparent_dip(strike, dip, section)) - expected.abs()).abs() <= 0.050001
  if dips_toward(strike, dip, section) is some(lower) { expect (lower == :end) == (expected > 0.0) }
}

// With the test of vertical beds, this gives the formula every input that it can have, so its
// range check can't fail in use.
test "every dip at every angle to strike is the model's, to the nearest tenth" {
  for dip in 0..90 {
    for tenths in 0..=900 { check_against_model(0, dip, Degrees.units(tenths)) }
  }
}

test "a vertical bed is vertical in every section that crosses it" {
  for tenths in 1..1800 { expect apparent_dip(0, 90, Degrees.units(tenths)) == 90 }
}

test "any strike and section agree with the model" (strike: Azimuth, dip: Dip, section: Trend) {
  if dip < 90 { check_against_model(strike, dip, section) }
}
