// The planes of beds: whether two agree, and the mean of several.
import ./compass { Azimuth }
import ./dips { Dip }

// The order, by strike and then by dip, is the one that breaks a tie for the central reading.
pub data Plane { strike: Azimuth, dip: Dip }
pub Plane is Ordered

// The plane that a slip in the right-hand rule would give.
pub fn Plane.reversed(self) -> Plane { Plane { strike: (@strike + 180) % 360, dip: @dip } }

// A direction that's square to a plane.
data Pole { east: F64, north: F64, up: F64 }

// This one has length 1, and points upward, leaning the way that the bed dips.
fn Plane.pole(self) -> Pole {
  (strike, dip) = (F64(@strike).to_radians(), F64(@dip).to_radians())
  Pole { east: dip.sin() * strike.cos(), north: -dip.sin() * strike.sin(), up: dip.cos() }
}

fn Pole.dot(self, other: Pole) -> F64 { @east * other.east + @north * other.north + @up * other.up }

// An angle rounds to at most 15.0 degrees if it's under 15.05.
const least_cosine = 15.05.to_radians().cos()

fn Pole.agrees_with(self, other: Pole) -> Bool { @dot(other).abs() > least_cosine }

pub fn Plane.agrees_with(self, other: Plane) -> Bool { @pole().agrees_with(other.pole()) }

// The mean of the readings that agree with the central one, and how many of those there are.
pub data Mean { plane: Plane, central: Plane, readings: Int }

// Returns none if the readings are disputed.
pub fn mean_of(readings: [Plane]) -> Mean? {
  claim if result is some(mean) {
    mean.readings == readings.count(plane => plane.agrees_with(mean.central))
      and 2 * mean.readings > readings.size
  }

  // Floats added in another order can give another sum, so the order of recording is dropped first.
  mean_of_sorted(readings.sorted())
}

pub proof fn order_never_changes_a_mean(readings: [Plane], reordered: [Plane]) {
  require is_permutation(readings, reordered)

  claim mean_of(readings) == mean_of(reordered)

  prove identical(readings.sorted(), reordered.sorted())
}

// A plane, and how many readings have it.
data Tally { plane: Plane, pole: Pole, readings: Int }

fn mean_of_sorted(readings: [Plane]) -> Mean? {
  tallies = readings.chunks_by(plane => plane).map(same => {
    Tally { plane: same[0], pole: same[0].pole(), readings: same.size }
  })

  by_dip = readings.group_by(plane => plane.dip)
  central = try tallies.min_by(tally => (-count_agreeing(by_dip, tally.plane), tally.plane))
  counted = readings.count(plane => plane.agrees_with(central.plane))
  if 2 * counted <= readings.size { return none }

  plane = nearest_plane(sum_agreeing(tallies, central.pole), central.plane)
  Mean { plane, central: central.plane, readings: counted }
}

// Planes of two given dips agree if their strikes are less than `along` degrees apart, or less than
// `opposite` degrees from being opposite.
data Reach { along: Int, opposite: Int }

// Returns the reach between this dip and each other one.
fn reaches_from(dip: Dip) -> List<Reach> {
  // The cosine only falls as the strike turns away.
  turned = List.filled_by(181, strike => Plane { strike, dip }.pole())
  List.filled_by(91, other_dip => {
    other = Plane { strike: 0, dip: other_dip }.pole()
    Reach {
      along: turned.partition_point(pole => pole.dot(other) > least_cosine),
      opposite: turned.size - turned.partition_point(pole => pole.dot(other) >= -least_cosine),
    }
  })
}

const reaches = List.filled_by(91, dip => reaches_from(dip))

// Comparing every two of a full notebook's readings would outrun a request's CPU limit, so this
// counts a range of strikes at each dip. The readings of each dip are in order of strike.
fn count_agreeing(by_dip: Map<Dip, List<Plane>>, plane: Plane) -> Int {
  var count = 0
  for dip, readings in by_dip {
    Reach { along, opposite } = reaches[plane.dip][dip]
    count += count_near(readings, plane.strike, along)
    count += count_near(readings, plane.strike + 180, opposite)
  }

  count
}

// Counts the readings whose strikes are less than `reach` degrees from this one.
fn count_near(readings: [Plane], strike: Int, reach: Int) -> Int {
  if reach == 0 { return 0 }
  if reach > 180 { return readings.size }
  count_below(readings, strike + reach) - count_below(readings, strike - reach + 1)
}

// Each whole turn counts all the readings again, so a range of strikes can pass through north.
fn count_below(readings: [Plane], strike: Int) -> Int {
  azimuth = strike.floor_mod(360)
  strike.floor_div(360) * readings.size + readings.partition_point(plane => plane.strike < azimuth)
}

// Each pole is taken on the same side as the central one.
fn sum_agreeing(tallies: [Tally], central: Pole) -> Pole {
  var sum = Pole { east: 0.0, north: 0.0, up: 0.0 }
  for Tally { pole, readings, .. } in tallies {
    if not pole.agrees_with(central) { continue }
    weight = F64(if pole.dot(central) < 0.0 { -readings } else { readings })
    sum.east += weight * pole.east
    sum.north += weight * pole.north
    sum.up += weight * pole.up
  }

  sum
}

// Returns the plane that has this pole, in whole degrees. A level plane has every strike and a
// vertical one has two, so the central reading chooses.
fn nearest_plane(pole: Pole, central: Plane) -> Plane {
  dip = whole_degrees(pole.east.hypot(pole.north).atan2(pole.up.abs()))
  if dip == 0 { return Plane { strike: central.strike, dip } }

  strike = whole_degrees((-pole.north).atan2(pole.east)).floor_mod(360)
  is_reversed = if dip == 90 { 90 < (strike - central.strike).abs() < 270 } else { pole.up < 0.0 }
  if is_reversed { Plane { strike, dip }.reversed() } else { Plane { strike, dip } }
}

// An exact half, such as the mean of 44 and 45, can come out a little under, and has to round up
// all the same. In degrees, this is far more than the floats' error.
const float_error = 1e-9

fn whole_degrees(radians: F64) -> Int {
  rounded = (radians.to_degrees() + 0.5 + float_error).floor()
  rounded.to_int(-180, 180) else panic("atan2 is within half a turn")
}
