// The routes for cross-sections, which are worked out afresh from the notebook and aren't saved.
import error
import format { Flat }
import json { Json }
import server/http { Request, Response, SignedIn }
import server/verbs { Verbs }
import ./access
import ./bearings { BearingView }
import ./compass { Bearing }
import ./dips { Degrees, LineEnd, Trend }
import ./drawing
import ./grid { Coordinate, Distance, Line, Metres, Point, metres }
import ./section { Bed, Carry, Section, Source }
import ./state { database, Reading, State }

pub fn add_routes(edit router: http.Router<Text>) {
  router.read("GET /seasons/:season/section", describe)
  router.read("GET /seasons/:season/section.svg", draw)
}

// A point in a query, such as 412500,5631200.
pub data SentPoint { point: Point }

SentPoint is Shown {
  fn text(self) -> Text { "{@point.easting},{@point.northing}" }
}

SentPoint is FromText {
  misfit = "must be an easting and a northing in whole metres, such as 412500,5631200"

  fn read(text: Str) -> SentPoint? {
    (east, north) = text.cut(',')
    easting = try Coordinate.of(try east.trim().to_int())
    northing = try Coordinate.of(try (try north).trim().to_int())
    SentPoint { point: Point { easting, northing } }
  }
}

pub type Grouping = outcrop
pub type Projection = strike

pub data WantedSection {
  start: SentPoint,
  end: SentPoint,
  within: Distance = 100,
  by: Grouping?,
  project: Projection?,
}

pub WantedSection is http.Query { null_is_none = false }

fn WantedSection.line(self) -> Line {
  claim succeeds == (@start.point != @end.point)
  claim if succeeds { result.start == @start.point and result.end == @end.point }

  (start, end) = (@start.point, @end.point)
  if start == end {
    fail error.bad_request("a section's start and end must be different points")
  }

  Line { start, end }
}

pub fn cut_for(
  caller: SignedIn<Text>,
  state: State,
  season: Str,
  wanted: WantedSection,
) -> Section {
  claim if succeeds and wanted.line() returns line {
    result.line == line and every bed in result.beds { bed.is_cut_by(line) }
  }

  claim if succeeds and wanted.by is none {
    every id: Text {
      result.beds.count(bed => bed.source.oldest_id() == id)
        == if section.has_near_bed(state, season, id, result.line, wanted.within) { 1 } else { 0 }
    }
  }

  claim if succeeds and wanted.by is none {
    every bed in result.beds { section.is_as_measured(bed, state, season, result.line) }
  }

  claim if succeeds { result.is_along_strike == (wanted.project is not none) }
  claim if succeeds {
    every bed in result.beds {
      if wanted.project is none { bed.carry is :not_asked } else { bed.is_carried_to(result.line) }
    }
  }

  access.check_may_open(state, season, caller.id, caller.role)
  square = match wanted.by {
    none => section.cut(state, season, wanted.line(), wanted.within)
    some(:outcrop) => section.cut_by_outcrop(state, season, wanted.line(), wanted.within)
  }

  match wanted.project {
    none => square
    some(:strike) => square.along_strike()
  }
}

pub data SectionView is Json { trend: Trend, length: Metres, within: Int, beds: List<BedView> }

pub data BedView {
  measurement_id: Text?,
  outcrop: Text,
  along: Metres,
  offset: Metres,
  strike: BearingView,
  dip: Int,
  apparent_dip: Degrees,
  dips_toward: LineEnd?,
  by_outcrop: Flat<ByOutcropFields>,
  along_strike: Flat<AlongStrikeFields>,
}

BedView is Json { writes_null = true }

fn BedView.new(bed: Bed) -> BedView {
  BedView {
    measurement_id: bed.source.measurement_id(),
    outcrop: bed.outcrop,
    along: metres(bed.along()),
    offset: metres(bed.position.offset),
    strike: BearingView(Bearing(bed.plane.strike)),
    dip: bed.plane.dip,
    apparent_dip: bed.apparent_dip,
    dips_toward: bed.dips_toward,
    by_outcrop: Flat(ByOutcropFields(bed.source)),
    along_strike: Flat(AlongStrikeFields(bed.carry)),
  }
}

// What a section by outcrop adds to each bed. Any other leaves these out.
pub data ByOutcropFields { readings: Int? = none, disputed: Bool? = none }

fn ByOutcropFields.new(source: Source) -> ByOutcropFields {
  match source {
    :reading(_) => ByOutcropFields {}
    :mean(readings, _) => ByOutcropFields { readings, disputed: false }
    :disputed(_) => ByOutcropFields { readings: 1, disputed: true }
  }
}

// What a section along strike adds to each bed. Any other leaves this out.
pub data AlongStrikeFields { moved: Moved? = none }
pub type Moved = strike | square

fn AlongStrikeFields.new(carry: Carry) -> AlongStrikeFields {
  match carry {
    :not_asked => AlongStrikeFields {}
    :no_crossing => AlongStrikeFields { moved: :square }
    :crosses_at(_) => AlongStrikeFields { moved: :strike }
  }
}

fn describe(
  caller: SignedIn<Text>,
  request: Request,
  season: Str,
  wanted: WantedSection,
) -> SectionView {
  database.read(request, state => view_for(caller, state, season, wanted))
}

pub fn view_for(
  caller: SignedIn<Text>,
  state: State,
  season: Str,
  wanted: WantedSection,
) -> SectionView {
  claim succeeds
    == (access.belongs(state, season, caller.id, caller.role) and wanted.start != wanted.end)

  // Every section has the line's trend, and follows the rules for apparent dips. Its beds say how
  // they were moved just if `project` was given.
  claim if succeeds and wanted.line() returns line {
    result.trend == line.trend() and every bed in result.beds {
      bed.follows_dip_rules(line) and (bed.moved() is none) == (wanted.project is none)
    }
  }

  // Without `by`, it has each of this season's near beds once, and no other. Each is shown as it
  // was recorded, and `project` carries it from there.
  claim if succeeds and wanted.by is none and wanted.line() returns line {
    result.has_each_near_bed_once(state, season, line, wanted.within) and every bed in result.beds {
      bed.reading_in(state, season) is some(reading)
        and bed.shows_reading(reading, result.trend)
        and if wanted.project is not none { bed.is_carried_from(reading, line) }
    }
  }

  // With `by`, it has the beds of this season's section by outcrop.
  claim if succeeds and wanted.by is not none and wanted.line() returns line {
    square = section.cut_by_outcrop(state, season, line, wanted.within)
    beds = if wanted.project is none { square.beds } else { square.along_strike().beds }
    result.beds.size == beds.size and every i, bed in result.beds { bed.shows_angles_of(beds[i]) }
  }

  Section { line, within, beds, .. } = cut_for(caller, state, season, wanted)
  views = beds.map(bed => BedView(bed))

  // Without this step, the proof needs a long search.
  prove if wanted.by is none {
    every id: Text {
      views.count(bed => bed.measurement_id == some(id))
        == beds.count(bed => bed.source.oldest_id() == id)
    }
  }

  SectionView { trend: line.trend(), length: metres(line.length()), within, beds: views }
}

// The last two go all the way from the two points that the user gave.
spec fn BedView.follows_dip_rules(self, line: Line) -> Bool {
  @apparent_dip.units <= @dip * 10
    and (if line.is_square_to(@strike.azimuth) { @apparent_dip.units == @dip * 10 })
    and (if line.runs_along(@strike.azimuth) { @apparent_dip == 0 })
}

spec fn BedView.moved(self) -> Moved? { @along_strike.value.moved }

spec fn SectionView.has_each_near_bed_once(
  self,
  state: State,
  season: Str,
  line: Line,
  within: Distance,
) -> Bool {
  every id: Text {
    @beds.count(bed => bed.measurement_id == some(id))
      == if section.has_near_bed(state, season, id, line, within) { 1 } else { 0 }
  }
}

spec fn BedView.reading_in(self, state: State, season: Str) -> Reading? {
  state.measurements.row((season, try @measurement_id))?.reading
}

// Whether it has the reading's name, strike and dip, and the apparent dip that those give.
spec fn BedView.shows_reading(self, reading: Reading, trend: Trend) -> Bool {
  strike = reading.strike.azimuth
  @outcrop == reading.outcrop
    and @strike.azimuth == strike
    and @strike.quadrant == compass.to_quadrant(strike).text()
    and @dip == reading.dip
    and @apparent_dip == dips.apparent_dip(strike, reading.dip, trend)
    and @dips_toward == dips.dips_toward(strike, reading.dip, trend)
}

// Whether it lands where the reading's strike crosses the line from the reading's place, and is
// only moved square if it's level or there's no such crossing.
spec fn BedView.is_carried_from(self, reading: Reading, line: Line) -> Bool {
  position = line.position_of(reading.place)
  @offset == metres(position.offset)
    and if reading.dip > 0 and line.crossing(reading.place, reading.strike.azimuth) is some(along) {
      @moved() == some(:strike) and @along == metres(along)
    } else {
      @moved() == some(:square) and @along == metres(position.along)
    }
}

spec fn BedView.shows_angles_of(self, bed: Bed) -> Bool {
  @strike == BearingView(Bearing(bed.plane.strike))
    and @dip == bed.plane.dip
    and @apparent_dip == bed.apparent_dip
    and @dips_toward == bed.dips_toward
}

// The picture has students' words in it, so it's sent as an upload would be, with scripts turned
// off.
fn draw(caller: SignedIn<Text>, request: Request, season: Str, wanted: WantedSection) -> Response {
  picture = database.read(request, state => drawing.draw(cut_for(caller, state, season, wanted)))
  http.user_file("image/svg+xml", copy picture.text().bytes)
}
