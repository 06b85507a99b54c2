// A cross-section: a line on the map, and the beds that were measured near it.
import ./dips { AcuteAngle, LineEnd }
import ./grid { Distance, Line, Position }
import ./state { Reading, State }

pub data Bed {
  measurement_id: Text,
  reading: Reading,
  position: Position,
  apparent_dip: AcuteAngle,
  dips_toward: LineEnd?,
}

// The beds are in order along the line.
pub data Section { line: Line, within: Distance, beds: List<Bed> }

pub fn cut(state: State, season: Str, line: Line, within: Distance) -> Section {
  trend = line.trend()
  var beds = List<Bed>()
  for row in state.measurements.all().under(season) {
    reading = row.value().reading
    if not line.is_near(reading.place, within) { continue }
    beds.push(Bed {
      measurement_id: row.key().1,
      reading,
      position: line.position_of(reading.place),
      apparent_dip: dips.apparent_dip(reading.strike.azimuth, reading.dip, trend),
      dips_toward: dips.dips_toward(reading.strike.azimuth, reading.dip, trend),
    })
  }

  beds.sort_by(bed => bed.position.along)
  Section { line, within, beds }
}
