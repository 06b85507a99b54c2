// A cross-section: a line on the map, and the beds that were measured near it.
import ./dips { AcuteAngle, LineEnd }
import ./grid { Distance, Line, Point, Position, metres }
import ./outcrop { Member, Outcrop }
import ./planes { Plane }
import ./state { Reading, State }

// What a bed stands for. A section by outcrop shows means, and the readings of disputed outcrops.
// Any other section shows plain readings.
pub type Source = reading(id: Text) | mean(readings: Int, oldest_id: Text) | disputed(id: Text)

pub fn Source.measurement_id(self) -> Str? {
  match self {
    :reading(id) | :disputed(id) => id
    :mean(_, _) => none
  }
}

// Ids sort by age, so this orders the beds that are equally far along. A mean goes by its outcrop's
// oldest measurement.
pub fn Source.oldest_id(self) -> Str {
  match self {
    :reading(id) | :disputed(id) | :mean(_, id) => id
  }
}

// Whether a bed is carried along its strike, and if so, how far along the line it lands. Otherwise
// it's moved square.
pub type Carry = not_asked | no_crossing | crosses_at(F64)

// This leaves out the measurement's notes, since a full notebook's wouldn't fit in one request's
// memory.
pub data Bed {
  source: Source,
  outcrop: Text,
  place: Point,
  plane: Plane,
  position: Position,
  carry: Carry = :not_asked,
  apparent_dip: AcuteAngle,
  dips_toward: LineEnd?,
}

fn Bed.new(take source: Source, name: Str, place: Point, plane: Plane, line: Line) -> Bed {
  trend = line.trend()
  Bed {
    source,
    outcrop: name,
    place,
    plane,
    position: line.position_of(place),
    apparent_dip: dips.apparent_dip(plane.strike, plane.dip, trend),
    dips_toward: dips.dips_toward(plane.strike, plane.dip, trend),
  }
}

// How far along the line the bed is shown.
pub fn Bed.along(self) -> F64 {
  match @carry {
    :crosses_at(along) => along
    :not_asked | :no_crossing => @position.along
  }
}

// The beds are in order along the line.
pub data Section {
  line: Line,
  within: Distance,
  is_by_outcrop: Bool,
  is_along_strike: Bool = false,
  beds: List<Bed>,
}

pub fn cut(state: State, season: Str, line: Line, within: Distance) -> Section {
  claim result.line == line and result.within == within and not result.is_along_strike
  claim every bed in result.beds { bed.carry is :not_asked }

  // Each of the season's measurements is in it once if it's near the line, and otherwise not at
  // all.
  claim every id: Text {
    result.beds.count(bed => bed.source.oldest_id() == id)
      == if has_near_bed(state, season, id, line, within) { 1 } else { 0 }
  }

  claim every bed in result.beds { is_as_measured(bed, state, season, line) }
  claim every i in 1..result.beds.size {
    not (result.beds[i].position.along < result.beds[i - 1].position.along)
  }

  var beds = List<Bed>()
  for row in state.measurements.all().under(season) {
    invariant every bed in beds {
      is_as_measured(bed, state, season, line) and bed.carry is :not_asked
    }

    invariant every id: Text {
      beds.count(bed => bed.source.oldest_id() == id)
        == if has_near_bed(state, season, id, line, within)
            and not _rest.rows_left().has((season, id)) {
              1
            } else {
              0
            }
    }

    Reading { outcrop: name, place, strike, dip, .. } = row.value().reading
    if not line.is_near(place, within) { continue }
    plane = Plane { strike: strike.azimuth, dip }
    beds.push(Bed(:reading(row.key().1), name, place, plane, line))
  }

  beds.sort_by(bed => bed.position.along)
  Section { line, within, is_by_outcrop: false, beds }
}

pub fn cut_by_outcrop(state: State, season: Str, line: Line, within: Distance) -> Section {
  claim result.line == line and result.within == within and not result.is_along_strike
  claim every bed in result.beds { bed.carry is :not_asked }
  claim every bed in result.beds { bed.is_cut_by(line) }
  claim is_permutation(
    result.beds,
    outcrop.find_all(state, season).flat_map(found => near_beds(found, line, within)),
  )

  var beds = outcrop.find_all(state, season).flat_map(found => near_beds(found, line, within))
  beds.sort_by(bed => (bed.position.along, bed.source.oldest_id()))
  Section { line, within, is_by_outcrop: true, beds }
}

fn near_beds(found: Outcrop, line: Line, within: Distance) -> List<Bed> {
  claim every bed in result { bed.is_cut_by(line) and bed.carry is :not_asked }
  claim if found.mean is some(mean) {
    result.size == (if line.is_near(found.place, within) { 1 } else { 0 }) and every bed in result {
      bed.source is :mean(readings, _)
        and readings == mean.readings
        and bed.shows(mean.plane, found.place, line)
    }
  }

  claim if found.mean is none {
    near = found.members.filter(member => line.is_near(member.place, within))
    result.size == near.size and every i, bed in result {
      bed.source == :disputed(near[i].id) and bed.shows(near[i].plane, near[i].place, line)
    }
  }

  // A disputed outcrop may be a real hinge, so its readings are shown singly.
  mean = found.mean else {
    near = found.members.filter(member => line.is_near(member.place, within))
    return near.map((Member { id, name, place, plane, .. }) => {
      Bed(:disputed(id), name, place, plane, line)
    })
  }

  if not line.is_near(found.place, within) { return [] }
  Member { id, name, .. } = found.members[0]
  [Bed(:mean(mean.readings, id), name, found.place, mean.plane, line)]
}

// Carries each bed along its strike to the line. One that can't get there is still near the line,
// so it's kept.
pub fn Section.along_strike(self) -> Section {
  claim result.line == @line and result.within == @within and result.is_along_strike
  claim is_permutation(result.beds, @beds.map(bed => bed.carried_to(@line)))
  claim every id: Text {
    result.beds.count(bed => bed.source.oldest_id() == id)
      == @beds.count(bed => bed.source.oldest_id() == id)
  }

  claim every bed in result.beds { bed.is_carried_to(@line) }
  claim every i in 1..result.beds.size {
    (before, after) = (result.beds[i - 1], result.beds[i])
    metres(before.along()) < metres(after.along())
      or (metres(before.along()) == metres(after.along())
        and before.source.oldest_id() <= after.source.oldest_id())
  }

  var beds = @beds.map(bed => bed.carried_to(@line))
  beds.sort_by(bed => (metres(bed.along()), bed.source.oldest_id()))
  Section { ..self, is_along_strike: true, beds }
}

fn Bed.carried_to(self, line: Line) -> Bed {
  // Nothing else changes, such as its strike, its dips or the end that it dips toward.
  claim identical(result, Bed { ..self, carry: result.carry })

  // A level bed has no real strike.
  crossing = if @plane.dip == 0 { none } else { line.crossing(@place, @plane.strike) }
  Bed { ..self, carry: if crossing is some(along) { :crosses_at(along) } else { :no_crossing } }
}

pub spec fn has_near_bed(state: State, season: Str, id: Str, line: Line, within: Distance) -> Bool {
  state.measurements.row((season, id)) is some(row) and line.is_near(row.reading.place, within)
}

pub spec fn is_as_measured(bed: Bed, state: State, season: Str, line: Line) -> Bool {
  :reading(id) = bed.source else return false
  reading = state.measurements.row((season, id))?.reading else return false
  bed.outcrop == reading.outcrop
    and bed.shows(Plane { strike: reading.strike.azimuth, dip: reading.dip }, reading.place, line)
    and bed.is_cut_by(line)
}

spec fn Bed.shows(self, plane: Plane, place: Point, line: Line) -> Bool {
  @plane == plane and @place == place and identical(@position, line.position_of(place))
}

// Whether it lands where its strike crosses the line, and has no crossing just if it's level or its
// strike doesn't cross.
pub spec fn Bed.is_carried_to(self, line: Line) -> Bool {
  if @plane.dip > 0 and line.crossing(@place, @plane.strike) is some(along) {
    identical(@carry, :crosses_at(along))
  } else {
    @carry is :no_crossing
  }
}

// Whether its apparent dip is worked out from its own strike and dip, and the line's trend.
pub spec fn Bed.is_cut_by(self, line: Line) -> Bool {
  @apparent_dip == dips.apparent_dip(@plane.strike, @plane.dip, line.trend())
    and @dips_toward == dips.dips_toward(@plane.strike, @plane.dip, line.trend())
}
