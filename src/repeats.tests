// Tests of writes that are sent again with the same Idempotency-Key.
import json
import runtime
import tasks
import server/scenarios {
  Call, Reply, TestClient, day, hour, kill, minute, move_clock, power_loss, start, wait,
}
import ./course {
  at_the_quarry, attach_photo, jpeg, log_in, measure, reading, remove_only_student, student,
  with_notes, with_season, with_server,
}

fn keyed(person: TestClient, key: Str) -> TestClient { person.with_header("idempotency-key", key) }

test "a reading that's repeated days later doesn't outvote another" with scenarios {
  with_season((leader, spring) => {
    ann = student(leader, spring, "ann")
    (notebook, limb) = ("{spring}/measurements", reading("Hinge", 412_600, 5_631_220, "30", 45))
    id = keyed(ann, "a").post(notebook, limb).text_at("id")
    other_limb = reading("Hinge", 412_610, 5_631_220, "210", 45)
    expect keyed(ann, "b").post(notebook, other_limb).status() == 201

    move_clock(hour * 25)
    next_day = keyed(ann, "a").post(notebook, limb)
    expect next_day.status() == 201 and next_day.text_at("id") == id

    kill()
    move_clock(day * 29 - hour * 25)
    start([])
    weeks_later = keyed(ann, "a").post(notebook, limb)
    expect weeks_later.status() == 201 and weeks_later.text_at("id") == id
    expect keyed(ann, "a").post(notebook, other_limb).status() == 409
    expect leader.get(notebook).int_at("measurements.size") == 2
    expect leader.get("{spring}/outcrops").json_at("outcrops.0.mean") == "null"
  })
}

test "a late repeat doesn't undo a later correction, and a removed student's is refused"
    with scenarios {
  with_season((leader, spring) => {
    ann = student(leader, spring, "ann")
    quarry = measure(ann, spring, "Quarry", dip: 45)
    correction = keyed(ann, "a").new_request("PUT", quarry, reading("Quarry", 0, 0, "30", 50))
    (corrected, photo) = (correction.send(), attach_photo(keyed(ann, "b"), quarry, "face"))
    expect leader.put(quarry, reading("Quarry", 0, 0, "30", 55)).status() == 200

    move_clock(day * 3)
    (again, same_photo) = (correction.send(), attach_photo(keyed(ann, "b"), quarry, "face"))
    expect again.status() == 200 and again.body == corrected.body
    expect same_photo.status() == 201 and same_photo.body == photo.body
    now = leader.get(quarry)
    expect now.int_at("dip") == 55 and now.int_at("photos.size") == 1

    remove_only_student(leader, spring)
    expect correction.send().status() == 409
  })
}

test "a repeat says that it's one, and shows the notes that its first reply did" with scenarios {
  with_season((leader, spring) => {
    ann = student(leader, spring, "ann")
    graded = with_notes(at_the_quarry(), `"Graded"`)
    new = keyed(ann, "a").new_request("POST", "{spring}/measurements", graded)
    recorded = new.send()
    quarry = "{spring}/measurements/{recorded.text_at("id")}"
    correction = keyed(ann, "b").new_request("PUT", quarry, at_the_quarry(dip: 50))
    corrected = correction.send()
    expect leader.put(quarry, with_notes(at_the_quarry(dip: 55), `"Overturned"`)).status() == 200

    for (call, first, status) in [(new, recorded, 201), (correction, corrected, 200)] {
      expect first.status() == status and first.text_at("notes") == "Graded"
      expect not first.contains("x-already-done")
      repeat = call.send()
      expect (repeat.status(), repeat.body) == (status, first.body)
      expect repeat.header("x-already-done") == "1"
    }

    now = leader.get(quarry)
    expect now.int_at("dip") == 55 and now.text_at("notes") == "Overturned"
  })
}

test "after 30 days from the first request, a repeat is a new write" with scenarios {
  with_season((leader, spring) => {
    ann = student(leader, spring, "ann")
    notebook = "{spring}/measurements"
    id = keyed(ann, "a").post(notebook, at_the_quarry()).text_at("id")
    move_clock(day * 29)
    expect keyed(ann, "a").post(notebook, at_the_quarry()).text_at("id") == id

    // By now her login has expired too.
    move_clock(day * 2)
    late = keyed(log_in("ann"), "a").post(notebook, at_the_quarry())
    expect late.status() == 201 and late.text_at("id") != id
    expect log_in("leader").get(notebook).int_at("measurements.size") == 2
  })
}

fn record_once(person: TestClient, season: Str) -> Reply {
  keyed(person, "quarry").post("{season}/measurements", reading("Mill Quarry", 0, 0, "30", 45))
}

test "a removed student can't read a measurement by repeating an earlier request" with scenarios {
  with_season((leader, spring) => {
    ann = student(leader, spring, "ann")
    expect record_once(ann, spring).contains("Mill Quarry")
    remove_only_student(leader, spring)

    repeat = record_once(ann, spring)
    expect repeat.status() == 409 and not repeat.contains("Mill Quarry")
    expect leader.get("{spring}/measurements").int_at("measurements.size") == 1
  })
}

test "whatever fails, an accepted measurement is kept, and a retry doesn't save it twice"
    with scenarios {
  set_time_limit(5m)
  with_season((leader, spring) => {
    people = [student(leader, spring, "ann"), student(leader, spring, "bo")]
    replies = simulate(() => tasks.map_index(2, i => record_once(people[i], spring)))

    saved = leader.get("{spring}/measurements")
    for reply in replies {
      if reply.end is :status(201) { expect saved.contains(reply.text_at("id")) }
    }

    for person in people { expect record_once(person, spring).status() == 201 }
    expect leader.get("{spring}/measurements").int_at("measurements.size") == 2
  })
}

test "whatever fails, an accepted photo is kept, and a retry doesn't attach it twice"
    with scenarios {
  set_time_limit(5m)
  with_season((leader, spring) => {
    quarry = measure(leader, spring, "Mill Quarry")
    sender = keyed(leader, "face")
    first = simulate(() => attach_photo(sender, quarry, "face"))
    if first.end is :status(201) {
      expect leader.get("{quarry}/photos/{first.text_at("id")}").bytes() == jpeg("face")
    }

    retry = attach_photo(sender, quarry, "face")
    expect leader.get("{quarry}/photos/{retry.text_at("id")}").bytes() == jpeg("face")
    expect leader.get(quarry).int_at("photos.size") == 1
  })
}

data Write { call: Call, first_reply: Reply }

// Sends the call with a key of its own, and notes it.
fn send_keyed(edit writes: List<Write>, take call: Call) -> ignorable Reply {
  call.headers.push(("idempotency-key", "write {writes.size}"))
  first_reply = call.send()
  expect 200 <= first_reply.status() <= 204
  writes.push(Write { call, first_reply })
  first_reply
}

// Uses every route that writes to a season. Each write would do harm or be refused if it ran again,
// since what it wrote has since been changed or deleted. Returns the season's path.
fn write_everything(edit writes: List<Write>, leader: TestClient) -> Text {
  created = send_keyed(edit writes, leader.new_request("POST", "/seasons", `{"name":"Spring"}`))
  spring = "/seasons/{created.text_at("id")}"
  ann = student(leader, spring, "ann")
  enrolment = leader.new_request("POST", "{spring}/students", `{"email":"bo@example.com"}`)
  bo_id = send_keyed(edit writes, enrolment).text_at("id")
  send_keyed(edit writes, leader.new_request("DELETE", "{spring}/students/{bo_id}", ""))

  for is_kept in [true, false] {
    new = ann.new_request("POST", "{spring}/measurements", reading("Quarry", 0, 0, "30", 45))
    quarry = "{spring}/measurements/{send_keyed(edit writes, new).text_at("id")}"
    send_keyed(edit writes, ann.new_request("PUT", quarry, reading("Quarry", 0, 0, "30", 50)))
    upload = Call {
      ..ann.new_request("POST", "{quarry}/photos", ""),
      binary_body: course.jpeg("a"),
    }

    photo_id = send_keyed(edit writes, upload).text_at("id")
    send_keyed(edit writes, ann.new_request("DELETE", "{quarry}/photos/{photo_id}", ""))
    if is_kept {
      expect leader.put(quarry, reading("Quarry", 0, 0, "30", 55)).status() == 200
      for _ in 0..20 { send_keyed(edit writes, upload) }
    } else {
      send_keyed(edit writes, ann.new_request("DELETE", quarry, ""))
    }
  }

  spring
}

fn is_sent_to(call: Call, method: Str, pattern: Str) -> Bool {
  (parts, wanted) = (call.path.split('/').list(), pattern.split('/').list())
  if call.method != method or parts.size != wanted.size { return false }
  for i, part in wanted {
    if not part.starts_with(":") and part != parts[i] { return false }
  }

  true
}

test "the tests of repeats cover every route that writes to a season" with scenarios {
  with_server(() => {
    var writes = List<Write>()
    _ = write_everything(edit writes, log_in("leader"))
    for (method, pattern) in scenarios.served_routes() {
      if method == "GET" or not pattern.starts_with("/seasons") { continue }
      expect writes.any(write => is_sent_to(write.call, method, pattern))
    }
  })
}

// The repeats are all sent at once.
fn check_repeats(after: Duration, restarts: Bool, removes_ann: Bool) {
  with_server(() => {
    leader = log_in("leader")
    var writes = List<Write>()
    spring = write_everything(edit writes, leader)
    if removes_ann { remove_only_student(leader, spring) }
    lists: List<Text> = ["/seasons", "{spring}/students", "{spring}/measurements"]
    before = lists.map(path => leader.get(path).body)

    move_clock(after)
    wait(5s)  // so that whatever has expired is cleared away
    if restarts {
      power_loss()
      start([])
    }

    repeats = tasks.map(writes, write => write.call.send())
    for i, Write { call, first_reply } in writes {
      if removes_ann and call.client == "ann" {
        expect repeats[i].status() == 409 and not repeats[i].contains("Quarry")
      } else {
        expect (repeats[i].status(), repeats[i].body) == (first_reply.status(), first_reply.body)
      }
    }

    expect lists.map(path => leader.get(path).body) == before
  })
}

type HoursInThirtyDays = Int where 0 <= it < 720

test "within 30 days, any repeat changes nothing, and gets its first reply if its sender still may" (
  hours: HoursInThirtyDays,
  restarts: Bool,
  removes_ann: Bool,
) with scenarios {
  set_time_limit(2m)
  check_repeats(hour * hours, restarts, removes_ann)
}

test "a key lasts until the end of its thirtieth day" with scenarios {
  check_repeats(day * 30 - minute, restarts: each(false, true), removes_ann: each(false, true))
}

// Once memory is half full, the library only keeps a reply of up to 2,000 bytes. Here it's nearly
// full, so only the leader can write.
test "a repeat gets its first reply, notes and all, though memory was short" with scenarios {
  with_season((leader, spring) => {
    notes = each("", `"notes":""`, "\u{1}\n\\é".repeat(200), "🪨".repeat(700))
    name = each(`"notes":""`, "\u{1}".repeat(200))
    quarry = measure(leader, spring, "Quarry")
    body = course.with_notes(reading(name, 0, 0, "30", 45), json.quote(notes))

    runtime.simulate_memory_shortage(true)
    var writes = List<Write>()
    for (method, path) in [("POST", "{spring}/measurements"), ("PUT", quarry)] {
      reply = send_keyed(edit writes, leader.new_request(method, path, body))
      expect reply.text_at("notes") == notes
      expect reply.body == leader.get("{spring}/measurements/{reply.text_at("id")}").body
    }

    expect leader.delete(quarry).status() == 204
    for Write { call, first_reply } in writes {
      repeat = call.send()
      expect (repeat.status(), repeat.body) == (first_reply.status(), first_reply.body)
    }
  })
}
