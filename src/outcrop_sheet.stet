// The route that exports a season's outcrops as a spreadsheet.
import csv
import server/http { Request, Response, SignedIn, Staff }
import server/sheets
import server/verbs { Verbs }
import ./access
import ./compass
import ./outcrop { Outcrop }
import ./outcrop_routes { MeanView }
import ./spreadsheet { byte_order_mark }
import ./state { database, State }

pub fn add_routes(edit router: http.Router<Text>) {
  claim before http.Router.adds(_, route, _) { route.entry is :staff }

  router.read("GET /seasons/:season/outcrops.csv", download)
}

table Column             | format: csv.ColumnFormat {
  outcrop                | :words
  easting                | :general
  northing               | :general
  measurements           | :general
  strays                 | :general
  strike_azimuth         | :general
  strike_quadrant        | :general
  dip                    | :general
  dip_direction_azimuth  | :general
  dip_direction_quadrant | :general
}

const formats = Column.all.map(column => column.format)

// Returns a cell for each column. A disputed outcrop has no mean, so those cells are empty.
fn cells(found: Outcrop) -> List<Text> {
  claim if found.mean?.plane.strike is some(strike) {
    result[Int(Column.strike_azimuth)] == "{strike}"
      and result[Int(Column.strike_quadrant)] == compass.to_quadrant(strike).text()
      and result[Int(Column.dip_direction_azimuth)] == "{(strike + 90) % 360}"
      and result[Int(Column.dip_direction_quadrant)]
        == compass.to_quadrant((strike + 90) % 360).text()
  }

  mean = found.mean.map(it => MeanView(it.plane))
  Column.all.map(column => match column {
    :outcrop => found.name()
    :easting => "{found.place.easting}"
    :northing => "{found.place.northing}"
    :measurements => "{found.members.size}"
    :strays => "{found.strays().size}"
    :strike_azimuth => mean.map(it => "{it.strike.azimuth}") else ""
    :strike_quadrant => mean?.strike.quadrant else ""
    :dip => mean.map(it => "{it.dip}") else ""
    :dip_direction_azimuth => mean.map(it => "{it.dip_direction.azimuth}") else ""
    :dip_direction_quadrant => mean?.dip_direction.quadrant else ""
  })
}

// This sheet has no notes, so it's small enough to send whole.
fn download(leader: Staff<Text>, request: Request, season: Str) -> Response {
  caller = http.caller_of_staff(leader)
  text = database.read(request, state => text_for(caller, state, season))
  http.user_file_download(sheets.content_type, "outcrops.csv", text.into_bytes())
}

pub fn text_for(caller: SignedIn<Text>, state: State, season: Str) -> Text {
  access.check_may_open(state, season, caller.id, caller.role)
  headings = Column.all.map(column => Text(column.name))
  var text = byte_order_mark + spreadsheet.row(formats, headings)
  for found in outcrop.find_all(state, season) { text += spreadsheet.row(formats, cells(found)) }

  text
}
