// What "near a line" means, and why `Line.is_near` decides it. Here a line runs from the origin to
// (x, y), and the point is (u, v).
part of grid

// Whether any place on the line is within `distance` of the point.
spec fn comes_within(x: Int, y: Int, u: Int, v: Int, distance: Int) -> Bool {
  any part: Int, whole: Int { is_within(x, y, u, v, distance, part, whole) }
}

// Whether the place that's `part / whole` of the way along the line is. This is Pythagoras, with
// both sides multiplied by the square of `whole`.
spec fn is_within(x: Int, y: Int, u: Int, v: Int, distance: Int, part: Int, whole: Int) -> Bool {
  0 <= part <= whole
    and whole > 0
    and square(whole * u - part * x) + square(whole * v - part * y) <= square(whole * distance)
}

spec fn square(n: Int) -> Int { n * n }

// The nearest place is the line's start, its end, or else the foot of the perpendicular.
proof fn nearest_place(x: Int, y: Int, u: Int, v: Int, distance: Int) {
  require square(x) + square(y) <= Int.max_value()  // since `any` only ranges over 64 bits

  claim comes_within(x, y, u, v, distance)
    == if x * u + y * v <= 0 {
      square(u) + square(v) <= square(distance)
    } else if x * u + y * v >= square(x) + square(y) {
      square(u - x) + square(v - y) <= square(distance)
    } else {
      square(y * u - x * v) <= square(distance) * (square(x) + square(y))
    }

  (along, length_squared) = (x * u + y * v, square(x) + square(y))
  if along <= 0 {
    // The prover can find this case by itself. It's here to set beside the other two.
    prove every part: Int, whole: Int {
      if is_within(x, y, u, v, distance, part, whole) { square(u) + square(v) <= square(distance) }
    } by {
      // No place on the line is nearer than its start.
      start_is_nearest(x, y, u, v, distance, part, whole)
    }
  } else if along >= length_squared {
    // The end is the start of the same line, reversed.
    prove is_within(x, y, u, v, distance, 1, 1)
      == (square(u - x) + square(v - y) <= square(distance))
    prove every part: Int, whole: Int {
      if is_within(x, y, u, v, distance, part, whole) {
        square(u - x) + square(v - y) <= square(distance)
      }
    } by {
      start_is_nearest(-x, -y, u - x, v - y, distance, whole - part, whole)
    }
  } else {
    foot_is_within(x, y, u, v, distance, along, length_squared)
    prove every part: Int, whole: Int {
      if is_within(x, y, u, v, distance, part, whole) {
        square(y * u - x * v) <= square(distance) * length_squared
      }
    } by {
      foot_is_nearest(x, y, u, v, distance, part, whole)
    }
  }
}

proof fn start_is_nearest(x: Int, y: Int, u: Int, v: Int, distance: Int, part: Int, whole: Int) {
  require x * u + y * v <= 0, is_within(x, y, u, v, distance, part, whole)

  claim square(u) + square(v) <= square(distance)

  prove whole * part * (x * u + y * v) <= 0
  prove square(whole) * (square(u) + square(v)) <= square(whole) * square(distance)
}

proof fn foot_is_nearest(x: Int, y: Int, u: Int, v: Int, distance: Int, part: Int, whole: Int) {
  require square(x) + square(y) > 0, is_within(x, y, u, v, distance, part, whole)

  claim square(y * u - x * v) <= square(distance) * (square(x) + square(y))

  // Split the gap into its parts along the line and across it.
  length_squared = square(x) + square(y)
  gap = square(whole * u - part * x) + square(whole * v - part * y)
  gap_along = square(whole * (x * u + y * v) - part * length_squared)
  prove length_squared * gap == gap_along + square(whole) * square(y * u - x * v)
  prove gap_along >= 0
  cancel(length_squared, gap, square(whole * distance))
  cancel(square(whole), square(y * u - x * v), square(distance) * length_squared)
}

proof fn foot_is_within(x: Int, y: Int, u: Int, v: Int, distance: Int, part: Int, whole: Int) {
  require part == x * u + y * v, whole == square(x) + square(y), 0 < part < whole

  claim is_within(x, y, u, v, distance, part, whole)
    == (square(y * u - x * v) <= square(distance) * whole)

  across = y * u - x * v
  prove whole * u - part * x == y * across and whole * v - part * y == -x * across
  prove square(y * across) + square(-x * across) == whole * square(across)
}

proof fn cancel(factor: Int, a: Int, b: Int) {
  require factor > 0

  claim (factor * a <= factor * b) == (a <= b)
}

// Whether the place that's `part / whole` of the way along the line, from its start to its end, is
// also on the line through `point` that has this heading. The step from the point to that place is
// multiplied by `whole`.
spec fn Line.meets_at(self, point: Point, heading: Heading, part: i128, whole: i128) -> Bool {
  east = (whole - part) * @start.easting + part * @end.easting - whole * point.easting
  north = (whole - part) * @start.northing + part * @end.northing - whole * point.northing
  0 <= part <= whole and whole > 0 and east * heading.north == north * heading.east
}

spec fn Line.is_parallel_to(self, heading: Heading) -> Bool {
  (@end.easting - @start.easting) * heading.north
    == (@end.northing - @start.northing) * heading.east
}

// Swapping a line's two points doesn't change whether a strike meets it, or where on the ground.
pub proof fn meets_either_way(line: Line, point: Point, heading: Heading) {
  claim match (
    line.meeting(point, heading),
    Line { start: line.end, end: line.start }.meeting(point, heading),
  ) {
    (some(forward), some(back)) =>
      forward.whole == back.whole and forward.part + back.part == forward.whole
    (none, none) => true
    else => false
  }
}
