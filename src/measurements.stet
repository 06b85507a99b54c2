// The routes for the measurements in a season's notebook.
import json { Json }
import server/http { Request, Response, SignedIn }
import server/saved_state { Tx }
import server/verbs { Verbs }
import ./access
import ./bearings { BearingView, Directions, SentBearing }
import ./dips { Dip }
import ./grid { Coordinate, Point }
import ./photos { PhotoView }
import ./repeats
import ./state { database, Measurement, Name, Notes, Reading, State }

pub fn add_routes(edit router: http.Router<Text>) {
  router.write("POST /seasons/:season/measurements", record)
  router.read("GET /seasons/:season/measurements", list)
  router.read("GET /seasons/:season/measurements/:id", show)
  router.write("PUT /seasons/:season/measurements/:id", correct)
  router.write("DELETE /seasons/:season/measurements/:id", delete)
}

data SentReading {
  outcrop: Name,
  easting: Coordinate,
  northing: Coordinate,
  strike: SentBearing,
  dip: Dip,
  notes: Notes?,
}

SentReading is Json { null_is_none = false }

fn SentReading.reading(self, current_notes: Notes) -> Reading {
  Reading {
    outcrop: @outcrop,
    place: Point { easting: @easting, northing: @northing },
    strike: @strike.bearing,
    dip: @dip,
    notes: @notes else current_notes,
  }
}

// repeats.stet reads these back, including any that an earlier release wrote.
pub data MeasurementView is Json {
  id: Text,
  outcrop: Text,
  easting: Int,
  northing: Int,
  strike: BearingView,
  dip: Int,
  dip_direction: BearingView,
  notes: Text,
  photos: List<PhotoView>,
  recorded_by: Text,
  recorded_at: Moment,
}

fn view(id: Str, measurement: Measurement) -> MeasurementView {
  claim result.dip_direction.azimuth == (result.strike.azimuth + 90) % 360
  claim result.dip_direction.is_dip_direction_of(measurement.reading.strike.azimuth)
  claim result.strike.quadrant == measurement.reading.strike.quadrant.text()
  claim result.recorded_by == measurement.author_email
  claim result.recorded_at == measurement.recorded_at

  reading = measurement.reading
  Directions { strike, dip_direction } = take Directions(reading.strike)
  MeasurementView {
    id,
    outcrop: reading.outcrop,
    easting: reading.place.easting,
    northing: reading.place.northing,
    strike,
    dip: reading.dip,
    dip_direction,
    notes: reading.notes,
    photos: measurement.photos.map(photo => PhotoView(photo)),
    recorded_by: measurement.author_email,
    recorded_at: measurement.recorded_at,
  }
}

fn record(caller: SignedIn<Text>, request: Request, season: Str, sent: SentReading) -> Response {
  repeats.write(request, caller, 201, sent.notes, (state, tx) => {
    access.check_may_open(state, season, tx.user_id, tx.role)
    author = tx.members.get(tx.user_id) else panic("a signed-in caller is a member")
    measurement = Measurement {
      author_id: tx.user_id,
      author_email: author.name,
      recorded_at: tx.now,
      reading: sent.reading(current_notes: ""),
    }

    id = tx.new_id()
    state.measurements.insert((season, id), measurement)
    view(id, measurement)
  })
}

pub type PageSize = Int where 1 <= it <= 1_000
pub data WantedPage is http.Query { from: Text = "", limit: PageSize = 100 }

pub data MeasurementPage { measurements: List<MeasurementView>, next: Text? }
MeasurementPage is Json { writes_null = true }

fn list(
  caller: SignedIn<Text>,
  request: Request,
  season: Str,
  wanted: WantedPage,
) -> MeasurementPage {
  database.read(request, state => page_for(caller, state, season, wanted))
}

pub fn page_for(
  caller: SignedIn<Text>,
  state: State,
  season: Str,
  wanted: WantedPage,
) -> MeasurementPage {
  claim succeeds == access.belongs(state, season, caller.id, caller.role)
  claim if succeeds {
    every item in result.measurements {
      state.measurements.row((season, item.id)) is some(row) and item == view(item.id, row)
    }
  }

  access.check_may_open(state, season, caller.id, caller.role)
  rows = state.measurements.all().under(season)
  page = rows.page(wanted.from, wanted.limit, ((_, id), measurement) => view(id, measurement))
  MeasurementPage { measurements: page.items, next: page.next }
}

fn show(caller: SignedIn<Text>, request: Request, season: Str, id: Str) -> MeasurementView {
  database.read(request, state => view(id, access.measurement_to_read(state, caller, season, id)))
}

fn correct(
  caller: SignedIn<Text>,
  request: Request,
  season: Str,
  id: Str,
  sent: SentReading,
) -> Response {
  repeats.write(request, caller, 200, sent.notes, (state, tx) => {
    view(id, save_correction(edit state, tx, season, id, sent))
  })
}

fn save_correction(
  edit state: State,
  tx: Tx,
  season: Str,
  id: Str,
  sent: SentReading,
) -> Measurement {
  spec had = (old state).measurements.row((season, id))?.reading.notes
  claim if succeeds and sent.notes is none { some(result.reading.notes) == had }
  claim if succeeds and sent.notes is some(notes) { result.reading.notes == notes }
  claim if succeeds {
    identical(state.measurements.row((season, id)), some(result))
  }

  var measurement = access.measurement_to_change(state, tx, season, id)
  measurement.reading = sent.reading(current_notes: measurement.reading.notes)
  state.measurements.put((season, id), measurement)
  measurement
}

fn delete(caller: SignedIn<Text>, request: Request, season: Str, id: Str) -> Response {
  database.write(request, caller, (state, tx) => {
    _ = access.measurement_to_change(state, tx, season, id)
    state.measurements.remove((season, id))
    http.empty(204)
  })
}
