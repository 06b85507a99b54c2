// These tests break each rule in `State.rules` on purpose. The routes never do, so nothing else
// would notice if a rule were weakened or removed.

// Returns whether the rules let this user make the edit. The user "leader" has that role.
fn is_allowed(user_id: Str, make_edit: fn(edit State)) -> Bool {
  var before = State {}
  before.seasons.insert("spring", Season { name: "Spring" })
  for student in ["ann", "bo"] { enrol(edit before, student) }
  record(edit before, "spring", "quarry", "ann")

  role = if user_id == "leader" { leader_role } else { 0 }
  var after = copy before, tx = saved_state.fake_tx(user_id, Moment.epoch(), role: role)
  make_edit(edit after)
  saved_state.run_rules(before, after, edit tx)
  tx.broken_rule is none
}

test "only the leader can change a season" {
  expect is_allowed("leader", state => state.seasons.insert("autumn", Season { name: "Autumn" }))
  expect not is_allowed("ann", state => state.seasons.insert("autumn", Season { name: "Autumn" }))
  expect not is_allowed("ann", state => state.seasons.remove("spring"))
}

fn enrol(edit state: State, student: Str) {
  state.enrolments.insert(("spring", student), Enrolment { email: "{student}@example.com" })
}

test "only the leader can change who is enrolled" {
  expect is_allowed("leader", state => enrol(edit state, "cy"))
  expect not is_allowed("cy", state => enrol(edit state, "cy"))
  expect not is_allowed("ann", state => state.enrolments.remove(("spring", "bo")))
}

fn record(edit state: State, season: Str, id: Str, author: Str) {
  place = Point { easting: 0, northing: 0 }
  reading = Reading { outcrop: id, place, strike: Bearing(30), dip: 45, notes: "" }
  state.measurements.put((season, id), Measurement {
    author_id: author,
    author_email: "",
    recorded_at: Moment.epoch(),
    reading,
  })
}

test "only the leader and a season's students can write in its notebook" {
  expect is_allowed("bo", state => record(edit state, "spring", "cliff", "bo"))
  expect is_allowed("leader", state => record(edit state, "spring", "cliff", "leader"))
  expect not is_allowed("cy", state => record(edit state, "spring", "cliff", "cy"))
  expect not is_allowed("bo", state => record(edit state, "autumn", "cliff", "bo"))
}

test "only its author or the leader can change a measurement" {
  for (user, may) in [("ann", true), ("leader", true), ("bo", false)] {
    expect is_allowed(user, state => state.measurements.remove(("spring", "quarry"))) == may
    expect is_allowed(user, state => {
      _ = state.measurements.update(("spring", "quarry"), it => { it.reading.dip = 5 })
    }) == may
  }
}

test "a measurement's author is who recorded it" {
  expect not is_allowed("bo", state => record(edit state, "spring", "cliff", "ann"))
  expect not is_allowed("leader", state => record(edit state, "spring", "quarry", "bo"))
}

test "a notebook has at most 20,000 measurements" {
  expect is_allowed("bo", state => for i in 1..20_000 { record(edit state, "spring", "{i}", "bo") })
  expect not is_allowed(
    "bo",
    state => for i in 0..20_000 { record(edit state, "spring", "{i}", "bo") },
  )
}
