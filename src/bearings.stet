// Bearings as requests and replies have them, and the route that converts one.
import json { Json }
import server/http { SignedIn }
import server/verbs { Verbs }
import ./compass { Azimuth, Bearing }

pub fn add_routes(edit router: http.Router<Text>) { router.read("GET /convert", convert) }

// A bearing in a request, such as 30, "030" or "N30E".
pub data SentBearing { bearing: Bearing }

pub SentBearing is Shown {
  fn text(self) -> Text { "{@bearing.azimuth}" }
}

pub SentBearing is FromText {
  is_number = true
  misfit = "must be an azimuth from 0 to 359, or a quadrant bearing such as N30E, in whole degrees"

  fn read(text: Str) -> SentBearing? { SentBearing { bearing: try compass.parse_bearing(text) } }
}

pub data BearingView is Json { azimuth: Int, quadrant: Text }

pub fn BearingView.new(bearing: Bearing) -> BearingView {
  BearingView { azimuth: bearing.azimuth, quadrant: bearing.quadrant.text() }
}

// Whether both notations give the direction that's 90 degrees clockwise from this strike.
pub spec fn BearingView.is_dip_direction_of(self, strike: Azimuth) -> Bool {
  @azimuth == (strike + 90) % 360 and @quadrant == compass.to_quadrant((strike + 90) % 360).text()
}

// A strike and its dip direction, as every reply and sheet shows them.
pub data Directions is Json { strike: BearingView, dip_direction: BearingView }

pub fn Directions.new(strike: Bearing) -> Directions {
  Directions {
    strike: BearingView(strike),
    dip_direction: BearingView(compass.dip_direction(strike)),
  }
}

data ToConvert is http.Query { strike: SentBearing }

fn convert(_: SignedIn<Text>, wanted: ToConvert) -> Directions {
  claim result.strike.azimuth == wanted.strike.bearing.azimuth
  claim result.strike.quadrant == wanted.strike.bearing.quadrant.text()
  claim result.dip_direction.is_dip_direction_of(wanted.strike.bearing.azimuth)

  Directions(wanted.strike.bearing)
}
