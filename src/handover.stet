// Who leads the course. That's settled as the server starts, and no request can change it.
import settings
import server/members
import server/rules
import server/saved_state { Tx }
import ./state { database, leader_role }

// Makes whoever LEADER_EMAIL names the only leader. Nothing changes if it's unset, or is a
// student's, or its account can't be made.
pub fn appoint_leader() {
  address = settings.text("LEADER_EMAIL") else return
  if database.members().by_name(address) is some(named) and named.role >= leader_role {
    return database.change(rules.no_caller(), (_, tx) => make_only_leader(edit tx, named.id))
  }

  // One change adds the new leader and shuts out the old, so that a crash can't leave two.
  members.add_admin_from_env_with(
    "LEADER_EMAIL",
    "LEADER_PASSWORD",
    database,
    role: leader_role,
    (draft, added) => make_only_leader(edit draft.tx, added.id),
  )
}

// A former leader is disabled, which ends their tokens and mailed codes. They keep their role and
// their password, so that they can be told from a student, and brought back.
fn make_only_leader(edit tx: Tx, leader_id: Str) {
  spec everyone = (old tx).members.list().items
  claim before members.disable(_, id, _, _) {
    id != leader_id and everyone.any(member => member.id == id and member.role >= leader_role)
  }

  claim before members.enable(_, id, _, _) { id == leader_id }
  claim if succeeds {
    every member in everyone {
      if member.role >= leader_role and member.id != leader_id and not member.disabled {
        members.disable(id: member.id) returned _
      }
    }
  }

  for member in tx.members.list().items {
    if member.id == leader_id {
      if member.disabled {
        members.enable(edit tx, member.id, members.allowed_by_app(), database)
      }
    } else if member.role >= leader_role and not member.disabled {
      members.disable(edit tx, member.id, members.allowed_by_app(), database)
    }
  }

  tx.allow_when_full()
}
