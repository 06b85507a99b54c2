// The route that lists a season's outcrops, which are worked out afresh and aren't saved.
import json { Json }
import server/http { Request, SignedIn }
import server/verbs { Verbs }
import ./access
import ./bearings { BearingView, Directions }
import ./compass { Bearing }
import ./outcrop { Outcrop, Stray }
import ./planes { Plane }
import ./state { database, State }

pub fn add_routes(edit router: http.Router<Text>) {
  router.read("GET /seasons/:season/outcrops", list)
}

pub data OutcropList is Json { outcrops: List<OutcropView> }

pub data OutcropView {
  outcrop: Text,
  easting: Int,
  northing: Int,
  measurement_ids: List<Text>,
  mean: MeanView?,
  strays: List<StrayView>,
}

OutcropView is Json { writes_null = true }

fn OutcropView.new(found: Outcrop) -> OutcropView {
  claim if found.mean is none { result.mean is none and result.strays.is_empty() }

  // Each measurement is either counted or listed as a stray.
  claim if found.mean is some(mean) {
    result.mean == MeanView(mean.plane)
      and mean.readings + result.strays.size == result.measurement_ids.size
      and result.strays.map(stray => stray.measurement_id)
        == found.members
          .filter(member => not member.plane.agrees_with(mean.central))
          .map(member => member.id)
  }

  OutcropView {
    outcrop: found.name(),
    easting: found.place.easting,
    northing: found.place.northing,
    measurement_ids: found.members.map(member => member.id),
    mean: found.mean.map(mean => MeanView(mean.plane)),
    strays: found.strays().map(stray => StrayView(stray)),
  }
}

pub data MeanView { strike: BearingView, dip: Int, dip_direction: BearingView }

pub fn MeanView.new(plane: Plane) -> MeanView {
  claim result.strike.azimuth == plane.strike and result.dip == plane.dip
  claim result.strike.quadrant == compass.to_quadrant(plane.strike).text()
  claim result.dip_direction.is_dip_direction_of(plane.strike)

  Directions { strike, dip_direction } = take Directions(Bearing(plane.strike))
  MeanView { strike, dip: plane.dip, dip_direction }
}

pub data StrayView { measurement_id: Text, recorded_by: Text, reversed: Bool }

fn StrayView.new(stray: Stray) -> StrayView {
  StrayView {
    measurement_id: stray.member.id,
    recorded_by: stray.member.recorded_by,
    reversed: stray.is_reversed,
  }
}

fn list(caller: SignedIn<Text>, request: Request, season: Str) -> OutcropList {
  database.read(request, state => list_for(caller, state, season))
}

pub fn list_for(caller: SignedIn<Text>, state: State, season: Str) -> OutcropList {
  claim succeeds == access.belongs(state, season, caller.id, caller.role)

  // Each of this season's measurements is listed once, and no other.
  claim if succeeds {
    every id: Text {
      result.outcrops.sum(listed => listed.measurement_ids.count(each => each == id))
        == if state.measurements.row((season, id)) is none { 0 } else { 1 }
    }
  }

  access.check_may_open(state, season, caller.id, caller.role)
  OutcropList { outcrops: outcrop.find_all(state, season).map(found => OutcropView(found)) }
}
