fn at(easting: Coordinate, northing: Coordinate) -> Point { Point { easting, northing } }

fn trend_to(easting: Coordinate, northing: Coordinate) -> Trend {
  Line { start: at(0, 0), end: at(easting, northing) }.trend()
}

test trend_to {
  0, 10        => 0
  10, 10       => 45
  10, 0        => 90
  10, -10      => 135
  0, -10       => 180
  -10, -10     => 225
  -10, 0       => 270
  -10, 10      => 315
  500, 866     => 30
  -3, 4        => 323.1
  -1, 100_000  => 0
  -1, -100_000 => 180
}

// It runs 500 m to the north-east.
const slanted = Line { start: at(1_000, 2_000), end: at(1_300, 2_400) }

expect slanted.length() == 500.0
expect slanted.position_of(at(1_070, 2_010)) == Position { along: 50.0, offset: 50.0 }
expect slanted.position_of(at(930, 1_990)) == Position { along: -50.0, offset: -50.0 }

test "a point is near from exactly its distance, beside the line or past either end" {
  point = each(at(1_070, 2_010), at(990, 2_070), at(950, 2_000), at(1_330, 2_440))
  expect slanted.is_near(point, 50) and not slanted.is_near(point, 49)
}

test "the grid's far corners don't overflow" {
  diagonal = Line { start: at(-100_000_000, -100_000_000), end: at(100_000_000, 100_000_000) }
  corner = at(100_000_000, -100_000_000)
  expect diagonal.is_near(corner, 141_421_357) and not diagonal.is_near(corner, 141_421_356)
  expect diagonal.is_near(corner, 300_000_000)
}

test "a point's position leads back to it" (line: Line, point: Point) {
  Position { along, offset } = line.position_of(point)
  heading =
    F64(line.end.easting - line.start.easting).atan2(F64(line.end.northing - line.start.northing))
  easting = F64(line.start.easting) + along * heading.sin() + offset * heading.cos()
  northing = F64(line.start.northing) + along * heading.cos() - offset * heading.sin()
  expect (easting - F64(point.easting)).hypot(northing - F64(point.northing)) < 0.001
}
