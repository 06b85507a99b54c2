// Who may do what.
import error
import server/http { SignedIn }
import server/saved_state { Tx }
import ./state { leader_role, Measurement, State }

// A route's `Staff` caller was checked before its change began. This asks the change itself, which
// is what the proofs of `State.rules` go by.
pub fn check_leader(tx: Tx) {
  claim succeeds == (tx.role >= leader_role)

  if tx.role < leader_role { fail error.forbidden("only the course leader can do that") }
}

// The leader can open every season's notebook, and a student those that they're enrolled in.
pub spec fn belongs(state: State, season: Str, member_id: Str, role: Int) -> Bool {
  state.seasons.row(season) is not none
    and (role >= leader_role or state.enrolments.row((season, member_id)) is not none)
}

pub fn may_open(state: State, season: Str, member_id: Str, role: Int) -> Bool {
  claim result == belongs(state, season, member_id, role)

  state.seasons.has(season) and (role >= leader_role or state.enrolments.has((season, member_id)))
}

// Another season gets 404, as if it didn't exist.
pub fn check_may_open(state: State, season: Str, member_id: Str, role: Int) {
  claim succeeds == belongs(state, season, member_id, role)

  if not may_open(state, season, member_id, role) { fail error.not_found() }
}

pub fn measurement_to_read(
  state: State,
  caller: SignedIn<Text>,
  season: Str,
  id: Str,
) -> Measurement {
  spec row = state.measurements.row((season, id))
  claim succeeds == (belongs(state, season, caller.id, caller.role) and row is not none)
  claim if succeeds { identical(some(result), row) }

  check_may_open(state, season, caller.id, caller.role)
  error.found(state.measurements.get((season, id)))
}

pub fn measurement_to_change(state: State, tx: Tx, season: Str, id: Str) -> Measurement {
  spec row = state.measurements.row((season, id))
  claim succeeds
    == (belongs(state, season, tx.user_id, tx.role)
      and row is some(found)
      and (found.author_id == tx.user_id or tx.role >= leader_role))
  claim if succeeds { identical(some(result), row) }

  check_may_open(state, season, tx.user_id, tx.role)
  measurement = error.found(state.measurements.get((season, id)))
  if measurement.author_id != tx.user_id and tx.role < leader_role {
    fail error.forbidden("only its author or the course leader can change a measurement")
  }

  measurement
}
