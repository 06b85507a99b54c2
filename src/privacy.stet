// Proves that an outsider learns nothing of a season. Nothing calls this code.
import error
import server/http { SignedIn }
import ./access
import ./measurements { WantedPage }
import ./notebook_sheet
import ./outcrop_routes
import ./outcrop_sheet
import ./seasons
import ./section_routes { WantedSection }
import ./state { State }

// Every route that reads a season. main.stet claims that none is left out.
pub table Read   | route: Str {
  students       | "GET /seasons/:season/students"
  page           | "GET /seasons/:season/measurements"
  measurement    | "GET /seasons/:season/measurements/:id"
  photo          | "GET /seasons/:season/measurements/:id/photos/:photo_id"
  outcrops       | "GET /seasons/:season/outcrops"
  section        | "GET /seasons/:season/section"
  picture        | "GET /seasons/:season/section.svg"
  notebook_sheet | "GET /seasons/:season/notebook.csv"
  outcrop_sheet  | "GET /seasons/:season/outcrops.csv"
}

// The inputs that any of those routes has.
pub data Inputs { season: Text, id: Text, page: WantedPage, section: WantedSection }

// Each arm makes the call with which that route's handler reads the State.
fn try_to_read(read: Read, caller: SignedIn<Text>, state: State, inputs: Inputs) {
  Inputs { season, id, page, section } = inputs
  match read {
    :students => { _ = seasons.students_for(caller, state, season) }
    :page => { _ = measurements.page_for(caller, state, season, page) }
    :measurement | :photo => { _ = access.measurement_to_read(state, caller, season, id) }
    :outcrops => { _ = outcrop_routes.list_for(caller, state, season) }
    :section => { _ = section_routes.view_for(caller, state, season, section) }
    :picture => { _ = section_routes.cut_for(caller, state, season, section) }
    :outcrop_sheet => { _ = outcrop_sheet.text_for(caller, state, season) }
    // A row that was sent ahead of the refusal would turn it into a 403, and break the claim below.
    :notebook_sheet => notebook_sheet.write_rows(caller, state, season, _ => fail error.forbidden())
  }
}

// Whatever is stored, and whether or not the season exists, someone who is neither a leader nor
// enrolled in it gets one and the same 404.
pub fn outsider_is_refused(
  read: Read,
  caller: SignedIn<Text>,
  state: State,
  inputs: Inputs,
) -> ProofOnly<Bool> fails nothing {
  claim result

  // This doesn't use access.stet's rule, or a mistake there would change the claim with the code.
  if caller.role >= 1 or state.enrolments.has((inputs.season, caller.id)) {
    return proof_only(true)
  }

  try_to_read(read, caller, state, inputs) catch refusal {
    return proof_only(identical(refusal, error.not_found()))
  }

  proof_only(false)
}
