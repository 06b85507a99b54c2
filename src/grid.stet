// Points on a map's grid.

// In metres. The range is wide enough for any grid, even one that puts its zone's number in front.
pub type Coordinate = Int where -100_000_000 <= it <= 100_000_000

pub data Point { easting: Coordinate, northing: Coordinate }
