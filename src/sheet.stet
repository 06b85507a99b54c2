// The routes that export a season's whole notebook, or its outcrops, as a spreadsheet.
import csv
import error
import server/http { Request, Response, SignedIn, Staff }
import server/sheets
import server/verbs { Verbs }
import ./access
import ./bearings { Directions }
import ./compass
import ./outcrop { Outcrop }
import ./outcrop_routes { MeanView }
import ./state { database, Measurement, State }

pub fn add_routes(edit router: http.Router<Text>) {
  claim before http.Router.adds(_, route, _) { route.entry is :staff }

  router.stream("GET /seasons/:season/notebook.csv", download)
  router.read("GET /seasons/:season/outcrops.csv", download_outcrops)
}

// Without this, Excel shows letters outside ASCII wrongly.
const byte_order_mark = "\u{feff}"

table Column             | format: csv.ColumnFormat {
  outcrop                | :words
  easting                | :general
  northing               | :general
  strike_azimuth         | :general
  strike_quadrant        | :general
  dip                    | :general
  dip_direction_azimuth  | :general
  dip_direction_quadrant | :general
  notes                  | :words
  photos                 | :general
  recorded_by            | :words
  recorded_at            | :general
  id                     | :words
}

// Returns a cell for each column.
fn cells(id: Str, measurement: Measurement) -> List<Text> {
  spec recorded = measurement.reading.strike
  claim result[Int(Column.strike_azimuth)] == "{recorded.azimuth}"
  claim result[Int(Column.strike_quadrant)] == recorded.quadrant.text()
  claim result[Int(Column.dip_direction_azimuth)] == "{(recorded.azimuth + 90) % 360}"
  claim result[Int(Column.dip_direction_quadrant)]
    == compass.to_quadrant((recorded.azimuth + 90) % 360).text()

  reading = measurement.reading
  Directions { strike, dip_direction } = Directions(reading.strike)
  Column.all.map(column => match column {
    :outcrop => reading.outcrop
    :easting => "{reading.place.easting}"
    :northing => "{reading.place.northing}"
    :strike_azimuth => "{strike.azimuth}"
    :strike_quadrant => strike.quadrant
    :dip => "{reading.dip}"
    :dip_direction_azimuth => "{dip_direction.azimuth}"
    :dip_direction_quadrant => dip_direction.quadrant
    :notes => reading.notes
    :photos => "{measurement.photos.size}"
    :recorded_by => measurement.author_email
    :recorded_at => "{measurement.recorded_at}"
    :id => id
  })
}

const months: List<Text> = [
  "january", "february", "march", "april", "may", "june", "july", "august", "september", "october",
  "november", "december",
]

const between_date_words = ascii_set("0123456789 -/.,:")

// Whether the text has words, and they're all ones that a date or a time has, as in MAR12 or 2 pm.
fn has_only_date_words(text: Str) -> Bool {
  lower = text.lower_ascii()
  var has_word = false
  for word in lower.split_in(between_date_words) {
    if word.is_empty() { continue }
    is_month = word.size >= 3 and months.any(month => month.starts_with(word))
    is_half_day = word is "am" | "pm" or (word is "a" | "p" and lower.ends_with(" {word}"))
    if not is_month and not is_half_day { return false }
    has_word = true
  }

  has_word
}

// :words doesn't mark a date that has letters. :codes does, but it would also mark "Stop 3".
fn format_for(text: Str, usual: csv.ColumnFormat) -> csv.ColumnFormat {
  if usual == :words and has_only_date_words(text) { :codes } else { usual }
}

const notebook_formats = Column.all.map(column => column.format)

fn csv_row(usual_formats: [csv.ColumnFormat], row: [Text]) -> Text {
  formats = List.filled_by(row.size, i => format_for(row[i], usual_formats[i]))
  var writer = csv.Writer.for_people(',', formats)
  writer.write_row(row)
  writer.take_text()
}

fn measurement_row(id: Str, measurement: Measurement) -> Text {
  csv_row(notebook_formats, cells(id, measurement))
}

// A full sheet can be 340 MB, so it's sent a row at a time. Keeping one State for the whole
// download shows the notebook at one moment, and only costs the memory of the rows that change
// meanwhile.
fn download(leader: Staff<Text>, edit out: http.Stream, season: Str) {
  state = database.state()
  file = http.user_file_download(sheets.content_type, "notebook.csv", [])
  out.send_with(file, body => {
    write_sheet(http.caller_of_staff(leader), state, season, row => body.add(row))
  })
}

pub fn write_sheet(
  caller: SignedIn<Text>,
  state: State,
  season: Str,
  add: fn(Str) fails error.Error,
) {
  // Every cell is from one of this season's measurements, and each of those gets a row.
  claim before cells(id, measurement) {
    identical(state.measurements.row((season, id)), some(measurement))
  }

  claim if succeeds {
    csv.Writer.write_row.calls.size == 1 + state.measurements.count_under(season)
  }

  claim if succeeds {
    every id: Text {
      if state.measurements.row((season, id)) is not none { measurement_row(id, _) called }
    }
  }

  access.check_may_open(state, season, caller.id, caller.role)
  add(byte_order_mark + csv_row(notebook_formats, Column.all.map(column => Text(column.name))))
  for row in state.measurements.all().under(season) {
    invariant csv.Writer.write_row.calls.size + _rest.rows_left().size()
      == 1 + state.measurements.count_under(season)
    invariant every id: Text {
      if state.measurements.row((season, id)) is not none {
        _rest.rows_left().has((season, id)) or measurement_row(id, _) called
      }
    }

    add(measurement_row(row.key().1, row.value()))
  }
}

table OutcropColumn      | format: csv.ColumnFormat {
  outcrop                | :words
  easting                | :general
  northing               | :general
  measurements           | :general
  strays                 | :general
  strike_azimuth         | :general
  strike_quadrant        | :general
  dip                    | :general
  dip_direction_azimuth  | :general
  dip_direction_quadrant | :general
}

const outcrop_formats = OutcropColumn.all.map(column => column.format)

// Returns a cell for each column. A disputed outcrop has no mean, so those cells are empty.
fn outcrop_cells(found: Outcrop) -> List<Text> {
  claim if found.mean?.plane.strike is some(strike) {
    result[Int(OutcropColumn.strike_azimuth)] == "{strike}"
      and result[Int(OutcropColumn.strike_quadrant)] == compass.to_quadrant(strike).text()
      and result[Int(OutcropColumn.dip_direction_azimuth)] == "{(strike + 90) % 360}"
      and result[Int(OutcropColumn.dip_direction_quadrant)]
        == compass.to_quadrant((strike + 90) % 360).text()
  }

  mean = found.mean.map(it => MeanView(it.plane))
  OutcropColumn.all.map(column => match column {
    :outcrop => found.name()
    :easting => "{found.place.easting}"
    :northing => "{found.place.northing}"
    :measurements => "{found.members.size}"
    :strays => "{found.strays().size}"
    :strike_azimuth => mean.map(it => "{it.strike.azimuth}") else ""
    :strike_quadrant => mean?.strike.quadrant else ""
    :dip => mean.map(it => "{it.dip}") else ""
    :dip_direction_azimuth => mean.map(it => "{it.dip_direction.azimuth}") else ""
    :dip_direction_quadrant => mean?.dip_direction.quadrant else ""
  })
}

// This sheet has no notes, so it's small enough to send whole.
fn download_outcrops(leader: Staff<Text>, request: Request, season: Str) -> Response {
  caller = http.caller_of_staff(leader)
  text = database.read(request, state => outcrops_sheet_for(caller, state, season))
  http.user_file_download(sheets.content_type, "outcrops.csv", text.into_bytes())
}

pub fn outcrops_sheet_for(caller: SignedIn<Text>, state: State, season: Str) -> Text {
  access.check_may_open(state, season, caller.id, caller.role)
  headings = OutcropColumn.all.map(column => Text(column.name))
  var text = byte_order_mark + csv_row(outcrop_formats, headings)
  for found in outcrop.find_all(state, season) {
    text += csv_row(outcrop_formats, outcrop_cells(found))
  }

  text
}
