// The stored data, and the rules that every change to it has to follow.
import server/attachments
import server/saved_state { Tx }
import server/store
import ./compass { Bearing }
import ./dips { Dip }
import ./grid { Point }

// The lowest role that makes a member a course leader. A student's is 0.
pub const leader_role = 1

pub const max_measurements = 20_000  // in one season
pub const max_photos = 20            // of one measurement

pub type Name = Text
  where not it.is_blank() and it.char_count() <= 200, "must have 1 to 200 characters"

pub type Notes = Text where it.char_count() <= 4_000, "must have at most 4,000 characters"

// Each season has one notebook.
pub data Season { name: Name }

pub data Enrolment { email: Text }

// What a student observed at an outcrop.
pub data Reading { outcrop: Name, place: Point, strike: Bearing, dip: Dip, notes: Notes }

pub data Photo { id: Text, media_type: Text, file: attachments.File }

// The author's address is kept here, since their work stays in the notebook if they leave it.
pub data Measurement {
  author_id: Text,
  author_email: Text,
  recorded_at: Moment,
  reading: Reading,
  photos: List<Photo> = [],
}

pub type State {
  pub seasons: store.Table<Text, Season> = store.Table(),
  pub enrolments: store.Table<(Text, Text), Enrolment> = store.Table(),      // by season and member
  pub measurements: store.Table<(Text, Text), Measurement> = store.Table(),  // by season and id
}

pub State is store.Tables

pub const database = saved_state.Database<State>.new()

pub State is saved_state.Stored {
  keeps_members = true
  keeps_files = true
  keeps_jobs = true  // for the mail that's waiting to be sent

  fn rules(before: State, after: State, edit tx: Tx) {
    // A new table won't compile until it's listed here.
    State { seasons, enrolments, measurements } = after
    is_leader = tx.role >= leader_role

    seasons_by_leader = seasons.all_changes(before.seasons, (_, _, _) => is_leader)
    kept_seasons = tx.keeps_rule("only the leader can change a season", seasons_by_leader)
    proved require kept_seasons

    enrolled_by_leader = enrolments.all_changes(before.enrolments, (_, _, _) => is_leader)
    kept_enrolments =
      tx.keeps_rule("only the leader can change who is enrolled", enrolled_by_leader)
    proved require kept_enrolments

    written_by_students = measurements.all_changes(before.measurements, ((season, _), _, _) => {
      is_leader or before.enrolments.has((season, tx.user_id))
    })

    kept_notebooks = tx.keeps_rule(
      "only the leader and a season's students can write in its notebook",
      written_by_students,
    )
    proved require kept_notebooks

    changed_by_author = measurements.all_old_rows(before.measurements, measurement => {
      is_leader or measurement.author_id == tx.user_id
    })

    kept_work =
      tx.keeps_rule("only its author or the leader can change a measurement", changed_by_author)
    proved require kept_work

    true_author = measurements.all_new_values(
      before.measurements,
      measurement => measurement.author_id,
      id => id == tx.user_id,
    )
    kept_authors = tx.keeps_rule("a measurement's author is who recorded it", true_author)
    proved require kept_authors

    // These are what a user sees, as `recorded_by` and `recorded_at`.
    address = tx.members.get(tx.user_id)?.name
    true_stamp = measurements.all_changes(before.measurements, (_, was, now) => match (was, now) {
      (_, none) => true
      (none, some(added)) => address == some(added.author_email) and added.recorded_at == tx.now
      (some(first), some(edited)) =>
        edited.author_email == first.author_email and edited.recorded_at == first.recorded_at
    })

    kept_stamps = tx.keeps_rule(
      "a measurement keeps the address and time that it was recorded with",
      true_stamp,
    )
    proved require kept_stamps

    // A row that's already over the limit, as it would be if that were lowered, just can't grow.
    few_photos = measurements.all_changes(before.measurements, (_, was, now) => {
      (now?.photos.size else 0) <= max(max_photos, was?.photos.size else 0)
    })

    kept_photo_limit = tx.keeps_rule("a measurement has at most 20 photos", few_photos)
    proved require kept_photo_limit

    // A request may break this rule, so it has a message for the client, and isn't one to prove.
    within_limit = measurements.all_changes(before.measurements, ((season, _), _, _) => {
      measurements.count_under(season) <= max_measurements
    })

    tx.guard_rule(
      "a notebook has at most 20,000 measurements",
      within_limit,
      message: "This season's notebook is full.",
    )
  }
}
