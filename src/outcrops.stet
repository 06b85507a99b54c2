// The route that lists a season's outcrops, which are worked out afresh and aren't saved.
import json { Json }
import server/http { Request, SignedIn }
import server/verbs { Verbs }
import ./access
import ./outcrop { Outcrop }
import ./state { database, State }

pub fn add_routes(edit router: http.Router<Text>) {
  router.read("GET /seasons/:season/outcrops", list)
}

pub data OutcropList is Json { outcrops: List<OutcropView> }

pub data OutcropView { outcrop: Text, easting: Int, northing: Int, measurement_ids: List<Text> }

fn OutcropView.new(found: Outcrop) -> OutcropView {
  OutcropView {
    outcrop: found.name(),
    easting: found.place.easting,
    northing: found.place.northing,
    measurement_ids: found.members.map(member => member.id),
  }
}

fn list(caller: SignedIn<Text>, request: Request, season: Str) -> OutcropList {
  database.read(request, state => list_for(caller, state, season))
}

pub fn list_for(caller: SignedIn<Text>, state: State, season: Str) -> OutcropList {
  access.check_may_open(state, season, caller.id, caller.role)
  OutcropList { outcrops: outcrop.find_all(state, season).map(found => OutcropView(found)) }
}
