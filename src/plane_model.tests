// A slow model of an outcrop's mean, written from the rules in README.md and NOTES.md. It shares no
// code with planes.stet: its poles point down, its axes are others, and it works with angles where
// that has cosines.

// A reading is its strike and its dip.
pub type Attitude = (Int, Int)

// The parts are north, east and down. A pole plunges away from the way that its bed dips.
fn pole_of(reading: Attitude) -> [F64; 3] {
  (trend, plunge) = (F64(reading.0 - 90).to_radians(), F64(90 - reading.1).to_radians())
  [plunge.cos() * trend.cos(), plunge.cos() * trend.sin(), plunge.sin()]
}

// In degrees, from the chord between the two poles.
fn angle_between_poles(a: Attitude, b: Attitude) -> F64 {
  (p, q) = (pole_of(a), pole_of(b))
  chord = (p[0] - q[0]).hypot(p[1] - q[1]).hypot(p[2] - q[2])
  2.0 * min(chord / 2.0, 1.0).asin().to_degrees()
}

pub fn angle_between(a: Attitude, b: Attitude) -> F64 {
  angle = angle_between_poles(a, b)
  min(angle, 180.0 - angle)
}

pub fn agree(a: Attitude, b: Attitude) -> Bool { (angle_between(a, b) * 10.0).round() <= 150.0 }

// Returns none if the readings are disputed.
pub fn central_of(readings: [Attitude]) -> Attitude? {
  support = readings.map(reading => readings.count(other => agree(reading, other)))
  most = try support.max()
  if most <= readings.size / 2 { return none }
  var tied = List<Attitude>()
  for i, reading in readings {
    if support[i] == most { tied.push(reading) }
  }

  tied.sorted()[0]
}

// This rounds to nine places first, so that a half is exact.
fn round_half_up(degrees: F64) -> Int {
  billionths = (degrees * 1e9).round().to_int() else panic("an angle is finite")
  (billionths + 500_000_000).floor_div(1_000_000_000)
}

pub fn mean_around(central: Attitude, readings: [Attitude]) -> Attitude {
  var sum = [0.0; 3]
  for reading in readings.filter(reading => agree(reading, central)) {
    side = if angle_between_poles(reading, central) > 90.0 { -1.0 } else { 1.0 }
    for axis, part in pole_of(reading) { sum[axis] += side * part }
  }

  [north, east, down] = if sum[2] < 0.0 { [-sum[0], -sum[1], -sum[2]] } else { sum }
  strike = round_half_up(east.atan2(north).to_degrees() + 450.0) % 360
  dip = round_half_up(90.0 - down.atan2(north.hypot(east)).to_degrees())
  if dip == 0 { return (central.0, 0) }
  if dip == 90 and F64(strike - central.0).to_radians().cos() < 0.0 {
    return ((strike + 180) % 360, 90)
  }

  (strike, dip)
}
