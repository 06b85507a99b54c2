import csv
import server/scenarios { TestClient, as_user, checkpoint, consistently, start }
import ./course {
  attach_photo, mailed_code, measure, set_password, start_season, student, try_log_in, with_server,
}

// The library refuses "new password", as too common.
fn password_of(name: Str) -> Text {
  if name == "new" { "granite and gneiss" } else { "{name} password" }
}

fn log_in(name: Str) -> TestClient {
  as_user(name).with_login(try_log_in(name, password_of(name)))
}

fn login_status(name: Str) -> Int { try_log_in(name, password_of(name)).status() }

fn name_leader(name: Str) {
  start(["LEADER_EMAIL={name}@example.com", "LEADER_PASSWORD={password_of(name)}"])
}

test "a handover shuts the former leader out, and can be undone" with scenarios {
  with_server(() => {
    first = log_in("leader")
    spring = start_season(first, "Spring")
    sheet = "{spring}/notebook.csv"
    ann = student(first, spring, "ann")
    quarry = measure(ann, spring, "Mill Quarry", 412_500, 5_631_230)
    _ = measure(first, spring, "Crag")
    code = mailed_code("leader", () => { _ = course.forget_password("leader") })

    name_leader("new")
    expect first.get("/seasons").status() == 401 and first.get(sheet).status() == 401
    expect first.delete(quarry).status() == 401
    expect login_status("leader") == 403
    expect set_password(code, "granite and gneiss").status() == 403

    // This is past the ten minutes in which nobody is sent a second code.
    scenarios.move_clock(11m)
    new = log_in("new")
    since = checkpoint()
    expect course.forget_password("leader").status() == 202
    expect course.enrol(new, spring, "leader").status() == 201
    expect consistently(20s, () => since.outgoing_calls("MAIL").is_empty())
    expect login_status("leader") == 403 and first.get(quarry).status() == 401

    rows = csv.rows(new.get(sheet).body, ',')
    expect rows.map(row => (row[0], row[10]))[1..]
      == [("Mill Quarry", "ann@example.com"), ("Crag", "leader@example.com")]
    expect ann.get(quarry).status() == 200

    start(["LEADER_EMAIL=Leader@Example.com", "LEADER_PASSWORD=a different password"])
    expect try_log_in("leader", "a different password").status() == 401
    returned = log_in("leader")
    expect returned.get(sheet).status() == 200
    expect first.get(sheet).status() == 401 and new.get(sheet).status() == 401
    expect set_password(code, "granite and gneiss").status() == 403

    for setting in ["LEADER_EMAIL=ann@example.com", "LEADER_EMAIL="] {
      start([setting])
      expect returned.get(sheet).status() == 200 and ann.get(sheet).status() == 403
      expect login_status("new") == 403
    }
  })
}

test "a handover loses nothing, and students notice nothing" with scenarios {
  with_server(() => {
    first = log_in("leader")
    spring = start_season(first, "Spring")
    ann = student(first, spring, "ann")
    invitation = mailed_code("bo", () => { _ = course.enrol(first, spring, "bo") })
    crag = measure(first, spring, "Crag")
    photo = "{crag}/photos/{attach_photo(first, crag, "face").text_at("id")}"
    for_students: List<Text> = ["/seasons", "{spring}/measurements", photo]
    for_leader = for_students + ["{spring}/students", "{spring}/notebook.csv"]
    (ann_saw, leader_saw) = (read_all(ann, for_students), read_all(first, for_leader))

    name_leader("new")
    new = log_in("new")
    expect read_all(ann, for_students) == ann_saw and read_all(new, for_leader) == leader_saw
    expect set_password(invitation, "bo password").status() == 204
    expect read_all(log_in("bo"), for_students) == ann_saw

    corrected = new.put(crag, course.reading("Crag", 0, 0, "40", 50))
    expect corrected.int_at("dip") == 50
      and corrected.text_at("recorded_by") == "leader@example.com"
  })
}

fn read_all(person: TestClient, paths: [Text]) -> List<List<u8>> {
  paths.map(path => {
    reply = person.get(path)
    expect reply.status() == 200
    reply.bytes()
  })
}
