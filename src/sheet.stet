// The route that exports a season's whole notebook as a spreadsheet.
import csv
import server/exports
import server/http { Staff }
import server/sheets
import server/verbs { Verbs }
import ./access
import ./compass
import ./state { database, Measurement }

pub fn add_routes(edit router: http.Router<Text>) {
  // A batch of rows with the longest notes takes more than the default 250 ms to write.
  router.with(http.Options { cpu: 30s }, group => {
    group.stream("GET /seasons/:season/notebook.csv", send)
  })
}

table Column             | format: csv.ColumnFormat {
  outcrop                | :words
  easting                | :general
  northing               | :general
  strike_azimuth         | :general
  strike_quadrant        | :general
  dip                    | :general
  dip_direction_azimuth  | :general
  dip_direction_quadrant | :general
  notes                  | :words
  photos                 | :general
  recorded_by            | :words
  recorded_at            | :general
  id                     | :words
}

fn cell(column: Column, id: Str, measurement: Measurement) -> Text {
  reading = measurement.reading
  match column {
    :outcrop => reading.outcrop
    :easting => "{reading.place.easting}"
    :northing => "{reading.place.northing}"
    :strike_azimuth => "{reading.strike.azimuth}"
    :strike_quadrant => reading.strike.quadrant.text()
    :dip => "{reading.dip}"
    :dip_direction_azimuth => "{compass.dip_direction(reading.strike).azimuth}"
    :dip_direction_quadrant => compass.dip_direction(reading.strike).quadrant.text()
    :notes => reading.notes
    :photos => "{measurement.photos.size}"
    :recorded_by => measurement.author_email
    :recorded_at => "{measurement.recorded_at}"
    :id => id
  }
}

fn send(leader: Staff<Text>, edit out: http.Stream, season: Str) {
  snapshot = database.state()
  access.check_may_open(snapshot, season, leader.id, leader.role)

  var sheet = csv.Writer.for_people(',', Column.all.map(column => column.format))
  for column in Column.all { sheet.write_cell(column.name) }
  sheets.send(
    database.upload_folder().path,
    leader.id,
    exports.File { name: "notebook.csv" },
    sheet,
    snapshot,
    (state, rows) => {
      rows.of(state.measurements.all().under(season), ((_, id), measurement, cells) => {
        for column in Column.all { cells.write_cell(cell(column, id, measurement)) }
      })
    },
    () => access.is_still_leader(database.members(), leader.id),
    edit out,
  )
}
