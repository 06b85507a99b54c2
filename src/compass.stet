// Compass bearings in whole degrees, as azimuths and in quadrant notation.
import server/store

// Degrees clockwise from north.
pub type Azimuth = Int where 0 <= it <= 359

pub table Pole | letter: u8 {
  north        | 'N'
  south        | 'S'
}

pub table Side | letter: u8 {
  east         | 'E'
  west         | 'W'
}

pub type QuadrantAngle = Int where 0 <= it <= 90

// N30E is 30 degrees from north toward east.
pub data Quadrant { from: Pole, angle: QuadrantAngle, toward: Side }

// A cardinal point has two spellings. This gives N0E, N90E, S0E and N90W.
pub fn to_quadrant(azimuth: Azimuth) -> Quadrant {
  claim result.azimuth() == azimuth

  match azimuth {
    0..=90 => Quadrant { from: :north, angle: azimuth, toward: :east }
    91..=180 => Quadrant { from: :south, angle: 180 - azimuth, toward: :east }
    181..=269 => Quadrant { from: :south, angle: azimuth - 180, toward: :west }
    else => Quadrant { from: :north, angle: 360 - azimuth, toward: :west }
  }
}

pub fn Quadrant.azimuth(self) -> Azimuth {
  match (@from, @toward) {
    (:north, :east) => @angle
    (:south, :east) => 180 - @angle
    (:south, :west) => 180 + @angle
    (:north, :west) => (360 - @angle) % 360
  }
}

pub fn Quadrant.text(self) -> Text { "{Char(@from.letter)}{@angle}{Char(@toward.letter)}" }

// Reads N30E, and also n30e or N 30° E.
fn parse_quadrant(text: Str) -> Quadrant? {
  if text.size < 3 { return none }
  upper = text.upper_ascii()
  from = try Pole.all.first_where(pole => pole.letter == upper[0])
  toward = try Side.all.first_where(side => side.letter == upper[upper.size - 1])
  angle = try parse_degrees(try upper.slice(1, upper.size - 1))
  Quadrant { from, angle: try QuadrantAngle.of(angle), toward }
}

// Reads 30, and also 030, 30.0, 30° or 30 °.
fn parse_degrees(text: Str) -> Int? {
  (whole, fraction) = text.trim().trim_suffix("°").trim_end().cut('.')
  if fraction is some(digits) and digits.to_u64() != some(0) { return none }
  Int.of(try whole.to_u64())
}

// A direction in both notations.
pub type Bearing { pub readonly azimuth: Azimuth, pub readonly quadrant: Quadrant }
  claim @quadrant.azimuth() == @azimuth

pub Bearing is store.Row

pub fn Bearing.new(azimuth: Azimuth) -> Bearing {
  claim result.azimuth == azimuth

  Bearing { azimuth, quadrant: to_quadrant(azimuth) }
}

// Reads either notation.
pub fn parse_bearing(text: Str) -> Bearing? {
  if parse_quadrant(text.trim()) is some(quadrant) { return Bearing(quadrant.azimuth()) }
  Bearing(try Azimuth.of(try parse_degrees(text)))
}

// The right-hand rule: look along the strike, and the bed dips to your right.
pub fn dip_direction(strike: Bearing) -> Bearing {
  claim result.azimuth == (strike.azimuth + 90) % 360

  Bearing(if strike.azimuth < 270 { strike.azimuth + 90 } else { strike.azimuth - 270 })
}
