// The stored data, and the rules that every change to it has to follow.
import server/saved_state { Tx }
import server/store

// The lowest role that makes a member a course leader. A student's is 0.
pub const leader_role = 1

pub type Name = Text
  where not it.is_blank() and it.char_count() <= 200, "must have 1 to 200 characters"

// Each season has one notebook.
pub data Season { name: Name }

pub data Enrolment { email: Text }

pub type State {
  pub seasons: store.Table<Text, Season> = store.Table(),
  pub enrolments: store.Table<(Text, Text), Enrolment> = store.Table(),  // by season and member
}

pub State is store.Tables

pub const database = saved_state.Database<State>.new()

pub State is saved_state.Stored {
  keeps_members = true
  keeps_jobs = true  // for the mail that's waiting to be sent

  fn rules(before: State, after: State, edit tx: Tx) {
    State { seasons, enrolments } = after  // A new table won't compile until it's listed here.
    is_leader = tx.role >= leader_role

    seasons_by_leader = seasons.all_changes(before.seasons, (_, _, _) => is_leader)
    kept_seasons = tx.keeps_rule("only the leader can change a season", seasons_by_leader)
    proved require kept_seasons

    enrolled_by_leader = enrolments.all_changes(before.enrolments, (_, _, _) => is_leader)
    kept_enrolments =
      tx.keeps_rule("only the leader can change who is enrolled", enrolled_by_leader)
    proved require kept_enrolments
  }
}
