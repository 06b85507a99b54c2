// Stored values for the tests that call the code directly, without a server.
import ./compass { Bearing }
import ./grid { Point }
import ./state { Measurement, Name, Reading, State }

pub fn reading_named(outcrop: Name) -> Reading {
  place = Point { easting: 0, northing: 0 }
  Reading { outcrop, place, strike: Bearing(30), dip: 45, notes: "" }
}

pub fn measurement_of(reading: Reading) -> Measurement {
  Measurement { author_id: "", author_email: "", recorded_at: Moment.epoch(), reading }
}

// The season "spring" has these readings, oldest first.
pub fn notebook_of(readings: [Reading]) -> State {
  var notebook = State {}
  for at, reading in readings {
    notebook.measurements.insert(("spring", at.zero_pad(5)), measurement_of(reading))
  }

  notebook
}
