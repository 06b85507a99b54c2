// Points and lines on a map's grid.
part grid_proofs

import ./compass { Azimuth }
import ./dips { Degrees, Trend }

// In metres. The range is wide enough for any grid, even one that puts its zone's number in front.
pub type Coordinate = Int where -100_000_000 <= it <= 100_000_000

pub data Point { easting: Coordinate, northing: Coordinate }

// In metres. The limit is more than the distance between any two points.
pub type Distance = Int where 0 <= it <= 300_000_000

// A length as it's shown, to a tenth of a metre.
pub type Metres = Decimal(1)

pub fn metres(length: F64) -> Metres {
  Metres.from_float(length, :half_even) else panic("a length on the grid is finite")
}

pub data Line { start: Point, end: Point } where start != end

// The step from one point to another, in metres.
type Span = Int where -200_000_000 <= it <= 200_000_000
data Step { east: Span, north: Span }

fn step(from: Point, to: Point) -> Step {
  Step { east: to.easting - from.easting, north: to.northing - from.northing }
}

fn Step.dot(self, other: Step) -> Int { @east * other.east + @north * other.north }

// This is positive if `other` turns to the right.
fn Step.cross(self, other: Step) -> Int { @north * other.east - @east * other.north }

pub fn Line.length(self) -> F64 {
  course = step(@start, @end)
  F64(course.dot(course)).sqrt()
}

pub fn Line.trend(self) -> Trend {
  claim every azimuth in 0..360 {
    if @is_square_to(azimuth) { dips.is_perpendicular(azimuth, result) }
  }

  claim every azimuth in 0..360 {
    if @runs_along(azimuth) { dips.is_parallel(azimuth, result) }
  }

  // These trends are exact, so they aren't left to rounding.
  course = step(@start, @end)
  if course.east == 0 or course.north == 0 or course.east.abs() == course.north.abs() {
    return compass_point(course.east.sign(), course.north.sign())
  }

  degrees = F64(course.east).atan2(F64(course.north)).to_degrees()
  tenths = (degrees * 10.0).round().to_int(-1_800, 1_800) else panic("atan2 is within half a turn")
  Degrees.units(tenths.floor_mod(3_600))
}

table compass_point(east: Int, north: Int) -> Trend {
  0  | 1  => 0
  1  | 1  => 45
  1  | 0  => 90
  1  | -1 => 135
  0  | -1 => 180
  -1 | -1 => 225
  -1 | 0  => 270
  _  | _  => 315
}

// Whether the line is exactly perpendicular to this strike. A line between two grid points can only
// be so if the strike is a multiple of 45 degrees, since no other whole degree has a tangent that's
// a fraction. The same goes for running along it.
pub spec fn Line.is_square_to(self, strike: Int) -> Bool { @runs_along(strike + 90) }

pub spec fn Line.runs_along(self, strike: Int) -> Bool {
  (east, north) = (@end.easting - @start.easting, @end.northing - @start.northing)
  match strike % 180 {
    0 => east == 0
    45 => east == north
    90 => north == 0
    135 => east == -north
    else => false
  }
}

// Where a point is in metres, measured along a line from its start, and then square to the right.
pub data Position { along: F64, offset: F64 }

pub fn Line.position_of(self, point: Point) -> Position {
  (course, to_point) = (step(@start, @end), step(@start, point))
  Position {
    along: F64(course.dot(to_point)) / @length(),
    offset: F64(course.cross(to_point)) / @length(),
  }
}

// Returns whether some place on the line, including its ends, is within `distance` of `point`. This
// compares squares of whole numbers, so rounding can't drop a bed that's right on the boundary.
pub fn Line.is_near(self, point: Point, distance: Distance) -> Bool {
  claim result == comes_within(
    @end.easting - @start.easting,
    @end.northing - @start.northing,
    point.easting - @start.easting,
    point.northing - @start.northing,
    distance,
  )

  (course, from_start, from_end) = (step(@start, @end), step(@start, point), step(@end, point))
  (along, length_squared) = (course.dot(from_start), course.dot(course))
  proof nearest_place(course.east, course.north, from_start.east, from_start.north, distance)
  if along <= 0 { return from_start.dot(from_start) <= distance * distance }
  if along >= length_squared { return from_end.dot(from_end) <= distance * distance }

  offset = i128(course.cross(from_start))
  offset * offset <= i128(distance * distance) * i128(length_squared)
}

// A strike's direction, in whole numbers so that the rest of the arithmetic is exact. It's fine
// enough to stray by under a micrometre across the whole grid.
const heading_scale = 1_000_000_000_000_000
type HeadingPart = Int where -heading_scale <= it <= heading_scale
data Heading { east: HeadingPart, north: HeadingPart }

// A line of strike runs both ways, so opposite strikes share a heading.
fn Heading.new(strike: Azimuth) -> Heading {
  // Only these can pass exactly through a second grid point, so they aren't left to rounding.
  match strike % 180 {
    0 => Heading { east: 0, north: 1 }
    45 => Heading { east: 1, north: 1 }
    90 => Heading { east: 1, north: 0 }
    135 => Heading { east: 1, north: -1 }
    else => {
      angle = F64(strike % 180).to_radians()
      Heading { east: heading_part(angle.sin()), north: heading_part(angle.cos()) }
    }
  }
}

fn heading_part(sine: F64) -> HeadingPart {
  scaled = (sine * F64(heading_scale)).round()
  scaled.to_int(-heading_scale, heading_scale) else panic("a sine is from -1 to 1")
}

// This is positive if `other` turns to the right.
fn Heading.cross(self, other: Step) -> i128 {
  i128(@north) * i128(other.east) - i128(@east) * i128(other.north)
}

// The place that's `part / whole` of the way from a line's start to its end.
data Fraction { part: i128, whole: i128 }

fn Line.meeting(self, point: Point, heading: Heading) -> Fraction? {
  claim if result is some(found) { @meets_at(point, heading, found.part, found.whole) }

  // It finds any such place, unless they're parallel, when there's no one place to find.
  claim if @is_parallel_to(heading) { result is none }
  claim if result is none and not @is_parallel_to(heading) {
    every part: i128, whole: i128 { not @meets_at(point, heading, part, whole) }
  }

  (part, whole) = (heading.cross(step(@start, point)), heading.cross(step(@start, @end)))
  if whole > 0 and 0 <= part <= whole { return Fraction { part, whole } }
  if whole < 0 and whole <= part <= 0 { return Fraction { part: -part, whole: -whole } }
  none
}

// Returns how far along this line it's crossed by the line of strike through `point`. That's none
// if they're parallel, or cross beyond an end.
pub fn Line.crossing(self, point: Point, strike: Azimuth) -> F64? {
  Fraction { part, whole } = try @meeting(point, Heading(strike))
  F64(part) * @length() / F64(whole)
}
