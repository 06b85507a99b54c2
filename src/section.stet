// A cross-section: a line on the map, and the beds that were measured near it.
import ./compass { Bearing }
import ./dips { AcuteAngle, Dip, LineEnd }
import ./grid { Distance, Line, Position }
import ./state { State }

// This leaves out the measurement's notes, since a full notebook's wouldn't fit in one request's
// memory.
pub data Bed {
  measurement_id: Text,
  outcrop: Text,
  strike: Bearing,
  dip: Dip,
  position: Position,
  apparent_dip: AcuteAngle,
  dips_toward: LineEnd?,
}

// The beds are in order along the line.
pub data Section { line: Line, within: Distance, beds: List<Bed> }

pub fn cut(state: State, season: Str, line: Line, within: Distance) -> Section {
  claim result.line == line and result.within == within

  // Each of the season's measurements is in it once if it's near the line, and otherwise not at
  // all.
  claim every id: Text {
    result.beds.count(bed => bed.measurement_id == id)
      == if has_near_bed(state, season, id, line, within) { 1 } else { 0 }
  }

  claim every bed in result.beds { is_as_measured(bed, state, season, line) }
  claim every i in 1..result.beds.size {
    not (result.beds[i].position.along < result.beds[i - 1].position.along)
  }

  trend = line.trend()
  var beds = List<Bed>()
  for row in state.measurements.all().under(season) {
    invariant every bed in beds { is_as_measured(bed, state, season, line) }
    invariant every id: Text {
      beds.count(bed => bed.measurement_id == id)
        == if has_near_bed(state, season, id, line, within)
            and not _rest.rows_left().has((season, id)) {
              1
            } else {
              0
            }
    }

    reading = row.value().reading
    if not line.is_near(reading.place, within) { continue }
    beds.push(Bed {
      measurement_id: row.key().1,
      outcrop: reading.outcrop,
      strike: reading.strike,
      dip: reading.dip,
      position: line.position_of(reading.place),
      apparent_dip: dips.apparent_dip(reading.strike.azimuth, reading.dip, trend),
      dips_toward: dips.dips_toward(reading.strike.azimuth, reading.dip, trend),
    })
  }

  beds.sort_by(bed => bed.position.along)
  Section { line, within, beds }
}

pub spec fn has_near_bed(state: State, season: Str, id: Str, line: Line, within: Distance) -> Bool {
  state.measurements.row((season, id)) is some(row) and line.is_near(row.reading.place, within)
}

spec fn is_as_measured(bed: Bed, state: State, season: Str, line: Line) -> Bool {
  row = state.measurements.row((season, bed.measurement_id)) else return false
  reading = row.reading
  bed.outcrop == reading.outcrop
    and bed.strike == reading.strike
    and bed.dip == reading.dip
    and identical(bed.position, line.position_of(reading.place))
    and bed.apparent_dip == dips.apparent_dip(reading.strike.azimuth, reading.dip, line.trend())
    and bed.dips_toward == dips.dips_toward(reading.strike.azimuth, reading.dip, line.trend())
}
