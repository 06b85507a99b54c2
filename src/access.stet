// Who may do what.
import error
import server/saved_state { Tx }
import ./state { leader_role }

// A route's `Staff` caller was checked before its change began. This asks the change itself, which
// is what the proofs of `State.rules` go by.
pub fn check_leader(tx: Tx) {
  claim succeeds == (tx.role >= leader_role)

  if tx.role < leader_role { fail error.forbidden("only the course leader can do that") }
}
