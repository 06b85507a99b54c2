// Tests of writes that are sent again with the same Idempotency-Key.
import server/scenarios { TestClient, day, hour, kill, move_clock, start }
import ./course { attach_photo, log_in, measure, reading, start_season, student, with_server }

fn keyed(person: TestClient, key: Str) -> TestClient { person.with_header("idempotency-key", key) }

fn remove_only_student(leader: TestClient, season: Str) {
  id = leader.get("{season}/students").text_at("students.0.id")
  expect leader.delete("{season}/students/{id}").status() == 204
}

test "a reading that's repeated days later doesn't outvote another" with scenarios {
  with_server(() => {
    leader = log_in("leader")
    spring = start_season(leader, "Spring")
    ann = student(leader, spring, "ann")
    (notebook, limb) = ("{spring}/measurements", reading("Hinge", 412_600, 5_631_220, "30", 45))
    id = keyed(ann, "a").post(notebook, limb).text_at("id")
    other_limb = reading("Hinge", 412_610, 5_631_220, "210", 45)
    expect keyed(ann, "b").post(notebook, other_limb).status() == 201

    move_clock(hour * 25)
    next_day = keyed(ann, "a").post(notebook, limb)
    expect next_day.status() == 201 and next_day.text_at("id") == id

    kill()
    move_clock(day * 29 - hour * 25)
    start([])
    weeks_later = keyed(ann, "a").post(notebook, limb)
    expect weeks_later.status() == 201 and weeks_later.text_at("id") == id
    expect leader.get(notebook).int_at("measurements.size") == 2
    expect leader.get("{spring}/outcrops").json_at("outcrops.0.mean") == "null"
  })
}

test "a late repeat doesn't undo a later correction, and a removed student's is refused"
    with scenarios {
  with_server(() => {
    leader = log_in("leader")
    spring = start_season(leader, "Spring")
    ann = student(leader, spring, "ann")
    quarry = measure(ann, spring, "Quarry", dip: 45)
    correction = keyed(ann, "a").new_request("PUT", quarry, reading("Quarry", 0, 0, "30", 50))
    (corrected, photo) = (correction.send(), attach_photo(keyed(ann, "b"), quarry, "face"))
    expect leader.put(quarry, reading("Quarry", 0, 0, "30", 55)).status() == 200

    move_clock(day * 3)
    (again, same_photo) = (correction.send(), attach_photo(keyed(ann, "b"), quarry, "face"))
    expect again.status() == 200 and again.body == corrected.body
    expect same_photo.status() == 201 and same_photo.body == photo.body
    now = leader.get(quarry)
    expect now.int_at("dip") == 55 and now.int_at("photos.size") == 1

    remove_only_student(leader, spring)
    expect correction.send().status() == 409
  })
}
