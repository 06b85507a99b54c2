// The route that exports a season's whole notebook as a spreadsheet.
import csv
import error
import server/http { SignedIn, Staff }
import server/sheets
import server/verbs { Verbs }
import ./access
import ./bearings { Directions }
import ./compass
import ./spreadsheet { byte_order_mark }
import ./state { database, Measurement, State }

pub fn add_routes(edit router: http.Router<Text>) {
  claim before http.Router.adds(_, route, _) { route.entry is :staff }

  router.stream("GET /seasons/:season/notebook.csv", download)
}

table Column             | format: csv.ColumnFormat {
  outcrop                | :words
  easting                | :general
  northing               | :general
  strike_azimuth         | :general
  strike_quadrant        | :general
  dip                    | :general
  dip_direction_azimuth  | :general
  dip_direction_quadrant | :general
  notes                  | :words
  photos                 | :general
  recorded_by            | :words
  recorded_at            | :general
  id                     | :words
}

const formats = Column.all.map(column => column.format)

// Returns a cell for each column.
fn cells(id: Str, measurement: Measurement) -> List<Text> {
  spec recorded = measurement.reading.strike
  claim result[Int(Column.strike_azimuth)] == "{recorded.azimuth}"
  claim result[Int(Column.strike_quadrant)] == recorded.quadrant.text()
  claim result[Int(Column.dip_direction_azimuth)] == "{(recorded.azimuth + 90) % 360}"
  claim result[Int(Column.dip_direction_quadrant)]
    == compass.to_quadrant((recorded.azimuth + 90) % 360).text()

  reading = measurement.reading
  Directions { strike, dip_direction } = Directions(reading.strike)
  Column.all.map(column => match column {
    :outcrop => reading.outcrop
    :easting => "{reading.place.easting}"
    :northing => "{reading.place.northing}"
    :strike_azimuth => "{strike.azimuth}"
    :strike_quadrant => strike.quadrant
    :dip => "{reading.dip}"
    :dip_direction_azimuth => "{dip_direction.azimuth}"
    :dip_direction_quadrant => dip_direction.quadrant
    :notes => reading.notes
    :photos => "{measurement.photos.size}"
    :recorded_by => measurement.author_email
    :recorded_at => "{measurement.recorded_at}"
    :id => id
  })
}

fn measurement_row(id: Str, measurement: Measurement) -> Text {
  spreadsheet.row(formats, cells(id, measurement))
}

// A full sheet can be 340 MB, so it's sent a row at a time. Keeping one State for the whole
// download shows the notebook at one moment, and only costs the memory of the rows that change
// meanwhile.
fn download(leader: Staff<Text>, edit out: http.Stream, season: Str) {
  state = database.state()
  file = http.user_file_download(sheets.content_type, "notebook.csv", [])
  out.send_with(file, body => {
    write_rows(http.caller_of_staff(leader), state, season, row => body.add(row))
  })
}

pub fn write_rows(
  caller: SignedIn<Text>,
  state: State,
  season: Str,
  add: fn(Str) fails error.Error,
) {
  // Every cell is from one of this season's measurements, and each of those gets a row.
  claim before cells(id, measurement) {
    identical(state.measurements.row((season, id)), some(measurement))
  }

  claim if succeeds {
    csv.Writer.write_row.calls.size == 1 + state.measurements.count_under(season)
  }

  claim if succeeds {
    every id: Text {
      if state.measurements.row((season, id)) is not none { measurement_row(id, _) called }
    }
  }

  access.check_may_open(state, season, caller.id, caller.role)
  add(byte_order_mark + spreadsheet.row(formats, Column.all.map(column => Text(column.name))))
  for row in state.measurements.all().under(season) {
    invariant csv.Writer.write_row.calls.size + _rest.rows_left().size()
      == 1 + state.measurements.count_under(season)
    invariant every id: Text {
      if state.measurements.row((season, id)) is not none {
        _rest.rows_left().has((season, id)) or measurement_row(id, _) called
      }
    }

    add(measurement_row(row.key().1, row.value()))
  }
}
