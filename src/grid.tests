fn at(easting: Coordinate, northing: Coordinate) -> Point { Point { easting, northing } }

fn trend_to(easting: Coordinate, northing: Coordinate) -> Trend {
  Line { start: at(0, 0), end: at(easting, northing) }.trend()
}

test trend_to {
  0, 10        => 0
  10, 10       => 45
  10, 0        => 90
  10, -10      => 135
  0, -10       => 180
  -10, -10     => 225
  -10, 0       => 270
  -10, 10      => 315
  500, 866     => 30
  -3, 4        => 323.1
  -1, 100_000  => 0
  -1, -100_000 => 180
}

// It runs 500 m to the north-east.
const slanted = Line { start: at(1_000, 2_000), end: at(1_300, 2_400) }

expect slanted.length() == 500.0
expect slanted.position_of(at(1_070, 2_010)) == Position { along: 50.0, offset: 50.0 }
expect slanted.position_of(at(930, 1_990)) == Position { along: -50.0, offset: -50.0 }

test "a point is near from exactly its distance, beside the line or past either end" {
  point = each(at(1_070, 2_010), at(990, 2_070), at(950, 2_000), at(1_330, 2_440))
  expect slanted.is_near(point, 50) and not slanted.is_near(point, 49)
}

test "the grid's far corners don't overflow" {
  diagonal = Line { start: at(-100_000_000, -100_000_000), end: at(100_000_000, 100_000_000) }
  corner = at(100_000_000, -100_000_000)
  expect diagonal.is_near(corner, 141_421_357) and not diagonal.is_near(corner, 141_421_356)
  expect diagonal.is_near(corner, 300_000_000)
}

test "a point's position leads back to it" (line: Line, point: Point) {
  Position { along, offset } = line.position_of(point)
  heading =
    F64(line.end.easting - line.start.easting).atan2(F64(line.end.northing - line.start.northing))
  easting = F64(line.start.easting) + along * heading.sin() + offset * heading.cos()
  northing = F64(line.start.northing) + along * heading.cos() - offset * heading.sin()
  expect (easting - F64(point.easting)).hypot(northing - F64(point.northing)) < 0.001
}

// It runs 1 km to the east.
const eastward = Line { start: at(0, 0), end: at(1_000, 0) }

fn crossing_from(easting: Coordinate, northing: Coordinate, strike: Azimuth) -> Text {
  eastward.crossing(at(easting, northing), strike).map(along => along.to_fixed(3)) else "none"
}

test crossing_from {
  500, 30, 0    => "500.000"
  500, 30, 30   => "482.679"
  500, 30, 210  => "482.679"
  500, -30, 30  => "517.321"
  1_030, 60, 45 => "970.000"
  970, -30, 45  => "1000.000"
  971, -30, 45  => "none"
  -30, 30, 315  => "0.000"
  -31, 30, 315  => "none"
  500, 30, 89   => "none"
  500, 30, 90   => "none"
  500, 0, 270   => "none"
}

test "a strike through either end of a line crosses it there, and one a metre beyond doesn't" {
  (strike, east, north) = each((0, 0, 1), (45, 1, 1), (90, 1, 0), (135, 1, -1))
  (turn, away) = (each(0, 180), each(-90_000_000, -37, 0, 1, 30, 90_000_000))
  (point, beyond) =
    (at(away * east, away * north), if strike == 90 { at(0, -1) } else { at(-1, 0) })
  outward = Line { start: at(0, 0), end: at(701, 13) }
  inward = Line { start: outward.end, end: outward.start }
  expect outward.crossing(point, strike + turn) == 0.0
  expect inward.crossing(point, strike + turn) is some(along) and is_close(along, inward.length())
  missed = at(point.easting + beyond.easting, point.northing + beyond.northing)
  expect outward.crossing(missed, strike + turn) is none
  expect inward.crossing(missed, strike + turn) is none
}

// The last line is within a billionth of a degree of a strike of 30.
test "whatever its strike, a bed that's on a line stays where it is" {
  half = each(at(300, 400), at(250, 433), at(-7, 2), at(7_865_521, 13_623_482))
  line = Line { start: at(-half.easting, -half.northing), end: half }
  for strike in 0..360 {
    for (point, share) in [(line.start, 0.0), (at(0, 0), 0.5), (line.end, 1.0)] {
      expect line.crossing(point, strike) is some(along) and is_close(along, share * line.length())
    }
  }
}

fn is_close(metres: F64, other: F64) -> Bool { (metres - other).abs() < 1e-6 }

// How far the place that's this far along the line is to the right of the line of strike.
fn off_strike(line: Line, along: F64, point: Point, strike: Azimuth) -> F64 {
  course = step(line.start, line.end)
  heading = F64(course.east).atan2(F64(course.north))
  east = F64(line.start.easting - point.easting) + along * heading.sin()
  north = F64(line.start.northing - point.northing) + along * heading.cos()
  east * F64(strike).to_radians().cos() - north * F64(strike).to_radians().sin()
}

test "a crossing is on the line of strike, whichever way the line runs" (line: Line, point: Point) {
  backward = Line { start: line.end, end: line.start }
  for strike in 0..360 {
    along = line.crossing(point, strike) else {
      // Both ends are on one side of the line of strike, or else on it.
      first = off_strike(line, 0.0, point, strike)
      last = off_strike(line, line.length(), point, strike)
      expect first * last > 0.0 or (is_close(first, 0.0) and is_close(last, 0.0))
      expect backward.crossing(point, strike) is none
      continue
    }

    expect is_close(off_strike(line, along, point, strike), 0.0)
    expect is_close(along, along.clamp(0.0, line.length()))
    expect backward.crossing(point, strike) is some(back) and is_close(along + back, line.length())
  }
}
