// A cross-section: a line on the map, and the beds that were measured near it.
import ./compass { Bearing }
import ./dips { AcuteAngle, Dip, LineEnd }
import ./grid { Distance, Line, Point, Position, metres }
import ./outcrop { Member, Outcrop }
import ./planes { Plane }
import ./state { Reading, State }

// A section by outcrop shows means, each with the number of readings that it counts, and the
// readings of disputed outcrops. Any other section shows plain readings.
pub type BedKind = reading | mean(Int) | disputed

// This leaves out the measurement's notes, since a full notebook's wouldn't fit in one request's
// memory.
pub data Bed {
  kind: BedKind,
  measurement_id: Text,  // a mean goes by its outcrop's oldest measurement
  outcrop: Text,
  strike: Bearing,
  dip: Dip,
  place: Point,
  position: Position,
  crossing: F64? = none,  // how far along the line it lands, if it's carried along its strike
  apparent_dip: AcuteAngle,
  dips_toward: LineEnd?,
}

fn Bed.new(
  kind: BedKind,
  id: Str,
  name: Str,
  place: Point,
  strike: Bearing,
  dip: Dip,
  line: Line,
) -> Bed {
  trend = line.trend()
  Bed {
    kind,
    measurement_id: id,
    outcrop: name,
    strike,
    dip,
    place,
    position: line.position_of(place),
    apparent_dip: dips.apparent_dip(strike.azimuth, dip, trend),
    dips_toward: dips.dips_toward(strike.azimuth, dip, trend),
  }
}

// How far along the line the bed is shown. One that isn't carried along its strike is moved square.
pub fn Bed.along(self) -> F64 { @crossing else @position.along }

// The beds are in order along the line.
pub data Section {
  line: Line,
  within: Distance,
  is_by_outcrop: Bool,
  is_along_strike: Bool = false,
  beds: List<Bed>,
}

pub fn cut(state: State, season: Str, line: Line, within: Distance) -> Section {
  claim result.line == line and result.within == within and not result.is_along_strike

  // Each of the season's measurements is in it once if it's near the line, and otherwise not at
  // all.
  claim every id: Text {
    result.beds.count(bed => bed.measurement_id == id)
      == if has_near_bed(state, season, id, line, within) { 1 } else { 0 }
  }

  claim every bed in result.beds { is_as_measured(bed, state, season, line) }
  claim every i in 1..result.beds.size {
    not (result.beds[i].position.along < result.beds[i - 1].position.along)
  }

  var beds = List<Bed>()
  for row in state.measurements.all().under(season) {
    invariant every bed in beds { is_as_measured(bed, state, season, line) }
    invariant every id: Text {
      beds.count(bed => bed.measurement_id == id)
        == if has_near_bed(state, season, id, line, within)
            and not _rest.rows_left().has((season, id)) {
              1
            } else {
              0
            }
    }

    Reading { outcrop: name, place, strike, dip, .. } = row.value().reading
    if not line.is_near(place, within) { continue }
    beds.push(Bed(:reading, row.key().1, name, place, strike, dip, line))
  }

  beds.sort_by(bed => bed.position.along)
  Section { line, within, is_by_outcrop: false, beds }
}

pub fn cut_by_outcrop(state: State, season: Str, line: Line, within: Distance) -> Section {
  claim result.line == line and result.within == within and not result.is_along_strike
  claim every bed in result.beds { bed.is_cut_by(line) }
  claim is_permutation(
    result.beds,
    outcrop.find_all(state, season).flat_map(found => near_beds(found, line, within)),
  )

  var beds = outcrop.find_all(state, season).flat_map(found => near_beds(found, line, within))
  beds.sort_by(bed => (bed.position.along, bed.measurement_id[..]))
  Section { line, within, is_by_outcrop: true, beds }
}

fn near_beds(found: Outcrop, line: Line, within: Distance) -> List<Bed> {
  claim every bed in result { bed.is_cut_by(line) }
  claim if found.mean is some(mean) {
    result.size == (if line.is_near(found.place, within) { 1 } else { 0 }) and every bed in result {
      bed.kind == :mean(mean.readings) and bed.shows(mean.plane, found.place, line)
    }
  }

  claim if found.mean is none {
    near = found.members.filter(member => line.is_near(member.place, within))
    result.size == near.size and every i, bed in result {
      bed.kind == :disputed
        and bed.measurement_id == near[i].id
        and bed.shows(near[i].plane, near[i].place, line)
    }
  }

  // A disputed outcrop may be a real hinge, so its readings are shown singly.
  mean = found.mean else {
    near = found.members.filter(member => line.is_near(member.place, within))
    return near.map((Member { id, name, place, plane, .. }) => {
      Bed(:disputed, id, name, place, Bearing(plane.strike), plane.dip, line)
    })
  }

  if not line.is_near(found.place, within) { return [] }
  Member { id, name, .. } = found.members[0]
  [
    Bed(
      :mean(mean.readings),
      id,
      name,
      found.place,
      Bearing(mean.plane.strike),
      mean.plane.dip,
      line,
    ),
  ]
}

// Carries each bed along its strike to the line. One that can't get there is still near the line,
// so it's kept.
pub fn Section.along_strike(self) -> Section {
  claim result.line == @line and result.within == @within and result.is_along_strike
  claim is_permutation(result.beds, @beds.map(bed => bed.carried_to(@line)))
  claim every id: Text {
    result.beds.count(bed => bed.measurement_id == id)
      == @beds.count(bed => bed.measurement_id == id)
  }

  claim every bed in result.beds { bed.is_carried_to(@line) }
  claim every i in 1..result.beds.size {
    (before, after) = (result.beds[i - 1], result.beds[i])
    metres(before.along()) < metres(after.along())
      or (metres(before.along()) == metres(after.along())
        and before.measurement_id <= after.measurement_id)
  }

  var beds = @beds.map(bed => bed.carried_to(@line))
  beds.sort_by(bed => (metres(bed.along()), bed.measurement_id[..]))
  Section { ..self, is_along_strike: true, beds }
}

fn Bed.carried_to(self, line: Line) -> Bed {
  // Nothing else changes, such as its strike, its dips or the end that it dips toward.
  claim identical(result, Bed { ..self, crossing: result.crossing })

  // A level bed has no real strike.
  Bed { ..self, crossing: if @dip == 0 { none } else { line.crossing(@place, @strike.azimuth) } }
}

pub spec fn has_near_bed(state: State, season: Str, id: Str, line: Line, within: Distance) -> Bool {
  state.measurements.row((season, id)) is some(row) and line.is_near(row.reading.place, within)
}

pub spec fn is_as_measured(bed: Bed, state: State, season: Str, line: Line) -> Bool {
  row = state.measurements.row((season, bed.measurement_id)) else return false
  reading = row.reading
  bed.kind == :reading
    and bed.outcrop == reading.outcrop
    and bed.strike == reading.strike
    and bed.dip == reading.dip
    and bed.place == reading.place
    and identical(bed.position, line.position_of(reading.place))
    and bed.is_cut_by(line)
}

spec fn Bed.shows(self, plane: Plane, place: Point, line: Line) -> Bool {
  @strike.azimuth == plane.strike
    and @dip == plane.dip
    and @place == place
    and identical(@position, line.position_of(place))
}

// Whether it lands where its strike crosses the line, and has no crossing just if it's level or its
// strike doesn't cross.
pub spec fn Bed.is_carried_to(self, line: Line) -> Bool {
  if @dip > 0 {
    identical(@crossing, line.crossing(@place, @strike.azimuth))
  } else {
    @crossing is none
  }
}

// Whether its apparent dip is worked out from its own strike and dip, and the line's trend.
pub spec fn Bed.is_cut_by(self, line: Line) -> Bool {
  @apparent_dip == dips.apparent_dip(@strike.azimuth, @dip, line.trend())
    and @dips_toward == dips.dips_toward(@strike.azimuth, @dip, line.trend())
}
