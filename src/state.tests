// These tests break each rule in `State.rules` on purpose. The routes never do, so nothing else
// would notice if a rule were weakened or removed.
import server/members
import ./samples

const today = Moment.epoch() + 24h

// The tables, and each person's id, which the library chooses.
type Course { state: State = State {}, ids: Map<Text, Text> = Map() }

fn Course.id_of(self, name: Str) -> Text { @ids.get(name) else panic("{name} has no account") }

fn Course.enrol(edit self, student: Str) {
  @state.enrolments.insert(("spring", @id_of(student)), Enrolment {
    email: "{student}@example.com",
  })
}

fn Course.record(edit self, season: Str, id: Str, author: Str) {
  @state.measurements.put((season, id), Measurement {
    author_id: @id_of(author),
    author_email: "{author}@example.com",
    recorded_at: today,
    reading: samples.reading_named(id),
  })
}

fn Course.change(edit self, id: Str, make_edit: fn(edit Measurement)) {
  expect @state.measurements.update(("spring", id), make_edit)
}

// Returns whether the rules let this user make the edit. The user "leader" has that role.
fn is_allowed(user: Str, make_edit: fn(edit Course)) -> Bool {
  var tx = saved_state.fake_tx("", today, role: if user == "leader" { leader_role } else { 0 })
  var before = Course {}
  for name in ["leader", "ann", "bo", "cy"] {
    before.ids[name] =
      members.add_account(edit tx, "{name}@example.com", members.no_password(), database).id
  }

  before.state.seasons.insert("spring", Season { name: "Spring" })
  for student in ["ann", "bo"] { before.enrol(student) }
  before.record("spring", "quarry", "ann")
  before.change("quarry", it => { it.recorded_at = today - 24h })

  var after = copy before
  make_edit(edit after)
  saved_state.act_as(edit tx, before.id_of(user))
  saved_state.run_rules(before.state, after.state, edit tx)
  tx.broken_rule is none
}

test "only the leader can change a season" {
  expect is_allowed("leader", it => it.state.seasons.insert("autumn", Season { name: "Autumn" }))
  expect not is_allowed("ann", it => it.state.seasons.insert("autumn", Season { name: "Autumn" }))
  expect not is_allowed("ann", it => it.state.seasons.remove("spring"))
}

test "only the leader can change who is enrolled" {
  expect is_allowed("leader", it => it.enrol("cy"))
  expect not is_allowed("cy", it => it.enrol("cy"))
  expect not is_allowed("ann", it => it.state.enrolments.remove(("spring", it.id_of("bo"))))
}

test "only the leader and a season's students can write in its notebook" {
  expect is_allowed("bo", it => it.record("spring", "cliff", "bo"))
  expect is_allowed("leader", it => it.record("spring", "cliff", "leader"))
  expect not is_allowed("cy", it => it.record("spring", "cliff", "cy"))
  expect not is_allowed("bo", it => it.record("autumn", "cliff", "bo"))
}

test "only its author or the leader can change a measurement" {
  for (user, may) in [("ann", true), ("leader", true), ("bo", false)] {
    expect is_allowed(user, it => it.state.measurements.remove(("spring", "quarry"))) == may
    expect is_allowed(user, it => it.change("quarry", row => { row.reading.dip = 5 })) == may
  }
}

// Returns whether Bo may record a measurement that has this edit made to it.
fn may_record_with(make_edit: fn(edit Measurement)) -> Bool {
  is_allowed("bo", it => {
    it.record("spring", "cliff", "bo")
    it.change("cliff", make_edit)
  })
}

test "a measurement's author is who recorded it" {
  expect not may_record_with(row => { row.author_id = "someone else" })
  expect not is_allowed("bo", it => it.record("spring", "cliff", "ann"))
  expect not is_allowed("leader", it => it.record("spring", "quarry", "bo"))
  expect not is_allowed("leader", it => it.change("quarry", row => { row.author_id = "another" }))
}

test "a measurement keeps the address and time that it was recorded with" {
  expect may_record_with(_ => {})
  expect not may_record_with(row => { row.author_email = "ann@example.com" })
  expect not may_record_with(row => { row.recorded_at = today - 1ms })

  // A correction doesn't take on its maker's address or its own time.
  for user in ["ann", "leader"] {
    expect not is_allowed(user, it => it.change("quarry", row => { row.recorded_at = today }))
    expect not is_allowed(user, it => {
      it.change("quarry", row => { row.author_email = "leader@example.com" })
    })
  }
}

fn add_photos(edit measurement: Measurement, count: Int) {
  for i in 0..count {
    file = attachments.fake_file("photo {i}")
    measurement.photos.push(Photo { id: "{i}", media_type: "image/jpeg", file })
  }
}

test "a measurement has at most 20 photos" {
  for (count, may) in [(20, true), (21, false)] {
    expect may_record_with(row => add_photos(edit row, count)) == may
    expect is_allowed("leader", it => it.change("quarry", row => add_photos(edit row, count)))
      == may
  }
}

test "a notebook has at most 20,000 measurements" {
  expect is_allowed("bo", it => for i in 1..20_000 { it.record("spring", "{i}", "bo") })
  expect not is_allowed("bo", it => for i in 0..20_000 { it.record("spring", "{i}", "bo") })
}
