// How steeply a bed dips, and how steep it looks in a cross-section.
import json { Json }
import ./compass { Azimuth }

// Whole degrees below the horizontal.
pub type Dip = Int where 0 <= it <= 90

// Computed angles are in tenths of a degree, which is finer than a field compass reads.
pub type Degrees = Decimal(1)
pub type AcuteAngle = Degrees where 0 <= it <= 90

// The azimuth of a section line, from its start to its end.
pub type Trend = Degrees where 0 <= it < 360

// tan(apparent dip) = tan(true dip) × sin(angle between the section and the strike)
pub fn apparent_dip(strike: Azimuth, dip: Dip, section: Trend) -> AcuteAngle {
  claim result <= Degrees(dip)  // by the range check below, which dips.tests shows never fails
  claim if is_perpendicular(strike, section) { result == Degrees(dip) }
  claim if is_parallel(strike, section) { result == 0 }

  // These two are exact, so they aren't left to rounding. Along strike, even a vertical bed
  // shows 0.
  angle = angle_from_strike(strike, section)
  if angle == 0 { return 0 }
  if angle == 90 { return Degrees(dip) }

  // The formula is written with sine and cosine, since a vertical bed has no tangent.
  slope = F64(dip).to_radians()
  apparent = (slope.sin() * F64(angle).to_radians().sin()).atan2(slope.cos()).to_degrees()
  tenths = (apparent * 10.0).round().to_int(0, dip * 10) else panic("a sine is from 0 to 1")
  Degrees.units(tenths)
}

pub spec fn is_perpendicular(strike: Int, section: Trend) -> Bool {
  is_turned(strike, 90, section) or is_turned(strike, 270, section)
}

pub spec fn is_parallel(strike: Int, section: Trend) -> Bool {
  is_turned(strike, 0, section) or is_turned(strike, 180, section)
}

// Whether the section points this many degrees clockwise from the strike.
spec fn is_turned(strike: Int, degrees: Int, section: Trend) -> Bool {
  section.units == (strike + degrees) % 360 * 10
}

fn angle_from_strike(strike: Azimuth, section: Trend) -> AcuteAngle {
  turn = turn_from_strike(strike, section) % 180
  if turn <= 90 { turn } else { 180 - turn }
}

// The clockwise angle from the strike to the section.
fn turn_from_strike(strike: Azimuth, section: Trend) -> Trend {
  (section + 360 - Degrees(strike)) % 360
}

pub type LineEnd = start | end
pub LineEnd is Json

// Returns the end of the section that the bed goes down toward, or none if it looks level or
// vertical there.
pub fn dips_toward(strike: Azimuth, dip: Dip, section: Trend) -> LineEnd? {
  apparent = apparent_dip(strike, dip, section)
  if apparent == 0 or apparent == 90 { return none }
  if turn_from_strike(strike, section) < 180 { :end } else { :start }
}
