// A cross-section: a line on the map, and the beds that were measured near it.
import ./compass { Bearing }
import ./dips { AcuteAngle, Dip, LineEnd }
import ./grid { Distance, Line, Position }
import ./state { State }

// This leaves out the measurement's notes, since a full notebook's wouldn't fit in one request's
// memory.
pub data Bed {
  measurement_id: Text,
  outcrop: Text,
  strike: Bearing,
  dip: Dip,
  position: Position,
  apparent_dip: AcuteAngle,
  dips_toward: LineEnd?,
}

// The beds are in order along the line.
pub data Section { line: Line, within: Distance, beds: List<Bed> }

pub fn cut(state: State, season: Str, line: Line, within: Distance) -> Section {
  trend = line.trend()
  var beds = List<Bed>()
  for row in state.measurements.all().under(season) {
    reading = row.value().reading
    if not line.is_near(reading.place, within) { continue }
    beds.push(Bed {
      measurement_id: row.key().1,
      outcrop: reading.outcrop,
      strike: reading.strike,
      dip: reading.dip,
      position: line.position_of(reading.place),
      apparent_dip: dips.apparent_dip(reading.strike.azimuth, reading.dip, trend),
      dips_toward: dips.dips_toward(reading.strike.azimuth, reading.dip, trend),
    })
  }

  beds.sort_by(bed => bed.position.along)
  Section { line, within, beds }
}
