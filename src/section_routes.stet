// The routes for cross-sections, which are worked out afresh from the notebook and aren't saved.
import error
import format { Flat }
import json { Json }
import server/http { Request, Response, SignedIn }
import server/verbs { Verbs }
import ./access
import ./bearings { BearingView }
import ./compass { Bearing }
import ./dips { Degrees, LineEnd, Trend }
import ./drawing
import ./grid { Coordinate, Distance, Line, Metres, Point, metres }
import ./section { Bed, Carry, Section, Source }
import ./state { database, State }

pub fn add_routes(edit router: http.Router<Text>) {
  router.read("GET /seasons/:season/section", describe)
  router.read("GET /seasons/:season/section.svg", draw)
}

// A point in a query, such as 412500,5631200.
pub data SentPoint { point: Point }

SentPoint is Shown {
  fn text(self) -> Text { "{@point.easting},{@point.northing}" }
}

SentPoint is FromText {
  misfit = "must be an easting and a northing in whole metres, such as 412500,5631200"

  fn read(text: Str) -> SentPoint? {
    (east, north) = text.cut(',')
    easting = try Coordinate.of(try east.trim().to_int())
    northing = try Coordinate.of(try (try north).trim().to_int())
    SentPoint { point: Point { easting, northing } }
  }
}

pub type Grouping = outcrop
pub type Projection = strike

pub data WantedSection {
  start: SentPoint,
  end: SentPoint,
  within: Distance = 100,
  by: Grouping?,
  project: Projection?,
}

pub WantedSection is http.Query { null_is_none = false }

fn WantedSection.line(self) -> Line {
  claim succeeds == (@start.point != @end.point)
  claim if succeeds { result.start == @start.point and result.end == @end.point }

  (start, end) = (@start.point, @end.point)
  if start == end {
    fail error.bad_request("a section's start and end must be different points")
  }

  Line { start, end }
}

pub fn cut_for(
  caller: SignedIn<Text>,
  state: State,
  season: Str,
  wanted: WantedSection,
) -> Section {
  claim if succeeds and wanted.line() returns line {
    result.line == line and every bed in result.beds { bed.is_cut_by(line) }
  }

  claim if succeeds and wanted.by is none {
    every id: Text {
      result.beds.count(bed => bed.source.oldest_id() == id)
        == if section.has_near_bed(state, season, id, result.line, wanted.within) { 1 } else { 0 }
    }
  }

  claim if succeeds and wanted.by is none {
    every bed in result.beds { section.is_as_measured(bed, state, season, result.line) }
  }

  claim if succeeds { result.is_along_strike == (wanted.project is not none) }
  claim if succeeds {
    every bed in result.beds {
      if wanted.project is none { bed.carry is :not_asked } else { bed.is_carried_to(result.line) }
    }
  }

  access.check_may_open(state, season, caller.id, caller.role)
  square = match wanted.by {
    none => section.cut(state, season, wanted.line(), wanted.within)
    some(:outcrop) => section.cut_by_outcrop(state, season, wanted.line(), wanted.within)
  }

  match wanted.project {
    none => square
    some(:strike) => square.along_strike()
  }
}

pub data SectionView is Json { trend: Trend, length: Metres, within: Int, beds: List<BedView> }

pub data BedView {
  measurement_id: Text?,
  outcrop: Text,
  along: Metres,
  offset: Metres,
  strike: BearingView,
  dip: Int,
  apparent_dip: Degrees,
  dips_toward: LineEnd?,
  by_outcrop: Flat<ByOutcropFields>,
  along_strike: Flat<AlongStrikeFields>,
}

BedView is Json { writes_null = true }

fn BedView.new(bed: Bed) -> BedView {
  BedView {
    measurement_id: bed.source.measurement_id(),
    outcrop: bed.outcrop,
    along: metres(bed.along()),
    offset: metres(bed.position.offset),
    strike: BearingView(Bearing(bed.plane.strike)),
    dip: bed.plane.dip,
    apparent_dip: bed.apparent_dip,
    dips_toward: bed.dips_toward,
    by_outcrop: Flat(ByOutcropFields(bed.source)),
    along_strike: Flat(AlongStrikeFields(bed.carry)),
  }
}

// What a section by outcrop adds to each bed. Any other leaves these out.
pub data ByOutcropFields { readings: Int? = none, disputed: Bool? = none }

fn ByOutcropFields.new(source: Source) -> ByOutcropFields {
  match source {
    :reading(_) => ByOutcropFields {}
    :mean(readings, _) => ByOutcropFields { readings, disputed: false }
    :disputed(_) => ByOutcropFields { readings: 1, disputed: true }
  }
}

// What a section along strike adds to each bed. Any other leaves this out.
pub data AlongStrikeFields { moved: Moved? = none }
pub type Moved = strike | square

fn AlongStrikeFields.new(carry: Carry) -> AlongStrikeFields {
  match carry {
    :not_asked => AlongStrikeFields {}
    :no_crossing => AlongStrikeFields { moved: :square }
    :crosses_at(_) => AlongStrikeFields { moved: :strike }
  }
}

fn describe(
  caller: SignedIn<Text>,
  request: Request,
  season: Str,
  wanted: WantedSection,
) -> SectionView {
  database.read(request, state => view_for(caller, state, season, wanted))
}

pub fn view_for(
  caller: SignedIn<Text>,
  state: State,
  season: Str,
  wanted: WantedSection,
) -> SectionView {
  claim succeeds
    == (access.belongs(state, season, caller.id, caller.role) and wanted.start != wanted.end)
  claim if succeeds and wanted.line() returns line { result.trend == line.trend() }

  // Without `by`, the reply has each of this season's near beds once, and no other.
  claim if succeeds and wanted.by is none and wanted.line() returns line {
    every id: Text {
      result.beds.count(bed => bed.measurement_id == some(id))
        == if section.has_near_bed(state, season, id, line, wanted.within) { 1 } else { 0 }
    }
  }

  // Each has the strike and dip that were recorded for it, and the apparent dip that those give.
  claim if succeeds and wanted.by is none {
    every bed in result.beds {
      bed.measurement_id is some(id)
        and state.measurements.row((season, id))?.reading is some(reading)
        and bed.outcrop == reading.outcrop
        and bed.strike.azimuth == reading.strike.azimuth
        and bed.strike.quadrant == compass.to_quadrant(reading.strike.azimuth).text()
        and bed.dip == reading.dip
        and bed.apparent_dip == dips.apparent_dip(reading.strike.azimuth, reading.dip, result.trend)
        and bed.dips_toward == dips.dips_toward(reading.strike.azimuth, reading.dip, result.trend)
    }
  }

  // With `project`, each lands where its recorded strike crosses the line from its recorded place,
  // and is only moved square if it's level or there's no such crossing.
  claim if succeeds
      and wanted.by is none
      and wanted.project is not none
      and wanted.line() returns line {
    every bed in result.beds {
      bed.measurement_id is some(id)
        and state.measurements.row((season, id))?.reading is some(reading)
        and bed.offset == metres(line.position_of(reading.place).offset)
        and if reading.dip > 0
            and line.crossing(reading.place, reading.strike.azimuth) is some(along) {
              bed.along_strike.value.moved == some(:strike) and bed.along == metres(along)
            } else {
              bed.along_strike.value.moved == some(:square)
                and bed.along == metres(line.position_of(reading.place).along)
            }
    }
  }

  claim if succeeds {
    every bed in result.beds {
      (bed.along_strike.value.moved is none) == (wanted.project is none)
    }
  }

  // With `by`, it has the beds of this season's section by outcrop.
  claim if succeeds and wanted.by is not none and wanted.line() returns line {
    square = section.cut_by_outcrop(state, season, line, wanted.within)
    beds = if wanted.project is none { square.beds } else { square.along_strike().beds }
    result.beds.size == beds.size and every i, bed in result.beds {
      bed.strike == BearingView(Bearing(beds[i].plane.strike))
        and bed.dip == beds[i].plane.dip
        and bed.apparent_dip == beds[i].apparent_dip
        and bed.dips_toward == beds[i].dips_toward
    }
  }

  claim if succeeds {
    every bed in result.beds { bed.apparent_dip.units <= bed.dip * 10 }
  }

  // These go all the way from the two points that the user gave.
  claim if succeeds and wanted.line() returns line {
    every bed in result.beds {
      if line.is_square_to(bed.strike.azimuth) { bed.apparent_dip.units == bed.dip * 10 }
    }
  }

  claim if succeeds and wanted.line() returns line {
    every bed in result.beds {
      if line.runs_along(bed.strike.azimuth) { bed.apparent_dip == 0 }
    }
  }

  Section { line, within, beds, .. } = cut_for(caller, state, season, wanted)
  views = beds.map(bed => BedView(bed))

  // Without this step, the proof needs a long search.
  prove if wanted.by is none {
    every id: Text {
      views.count(bed => bed.measurement_id == some(id))
        == beds.count(bed => bed.source.oldest_id() == id)
    }
  }

  SectionView { trend: line.trend(), length: metres(line.length()), within, beds: views }
}

// The picture has students' words in it, so it's sent as an upload would be, with scripts turned
// off.
fn draw(caller: SignedIn<Text>, request: Request, season: Str, wanted: WantedSection) -> Response {
  picture = database.read(request, state => drawing.draw(cut_for(caller, state, season, wanted)))
  http.user_file("image/svg+xml", copy picture.text().bytes)
}
