import tasks
import server/scenarios { checkpoint, consistently, day, move_clock }
import ./course {
  log_in, mailed_code, only_student_path, remove_only_student, set_password, start_season, student,
  try_log_in, with_season,
}

test "a student is invited by mail, and sees only their own season" with scenarios {
  with_season((leader, spring) => {
    _ = start_season(leader, "Autumn")
    code = mailed_code("ann", () => { _ = course.enrol(leader, spring, "ann") })
    expect try_log_in("ann", "ann password").status() == 401
    expect set_password(code, "ann password").status() == 204
    expect set_password(code, "a thief's password").status() == 403

    seen = log_in("ann").get("/seasons")
    expect seen.int_at("seasons.size") == 1 and seen.text_at("seasons.0.name") == "Spring"
    expect leader.get("/seasons").int_at("seasons.size") == 2
    expect leader.get("{spring}/students").text_at("students.0.email") == "ann@example.com"
  })
}

test "a returning student keeps their password, however their address is spelled" with scenarios {
  with_season((leader, spring) => {
    ann = student(leader, spring, "ann")
    since = checkpoint()
    expect course.enrol(leader, start_season(leader, "Autumn"), "ANN").status() == 201
    expect ann.get("/seasons").int_at("seasons.size") == 2
    expect consistently(20s, () => since.outgoing_calls("MAIL").is_empty())
  })
}

test "enrolling someone again replaces an invitation that has expired" with scenarios {
  with_season((leader, spring) => {
    first = mailed_code("ann", () => { _ = course.enrol(leader, spring, "ann") })
    move_clock(day * 8)
    expect set_password(first, "ann password").status() == 403

    ann = student(leader, spring, "ann")
    expect ann.get("/seasons").int_at("seasons.size") == 1
    expect leader.get("{spring}/students").int_at("students.size") == 1
  })
}

test "asking for a code replaces an invitation, but only until it has expired" with scenarios {
  with_season((leader, spring) => {
    first = mailed_code("ann", () => { _ = course.enrol(leader, spring, "ann") })
    _ = mailed_code("bo", () => { _ = course.enrol(leader, spring, "bo") })
    move_clock(day * 6)
    second = mailed_code("ann", () => { _ = course.forget_password("ann") })
    expect set_password(first, "ann password").status() == 403

    move_clock(day * 6)
    expect set_password(second, "ann password").status() == 204
    since = checkpoint()
    expect course.forget_password("bo").status() == 202
    expect consistently(20s, () => since.outgoing_calls("MAIL").is_empty())
  })
}

test "a removed student's invitation still makes an account, which opens nothing" with scenarios {
  with_season((leader, spring) => {
    code = mailed_code("bo", () => { _ = course.enrol(leader, spring, "bo") })
    remove_only_student(leader, spring)
    expect set_password(code, "bo password").status() == 204

    bo = log_in("bo")
    expect bo.get("/seasons").json_at("seasons") == "[]"
    expect bo.get("{spring}/measurements").status() == 404
  })
}

test "two enrolments of one address at once make one student" with scenarios {
  with_season((leader, spring) => {
    ids = simulate(only: [], () => {
      tasks.map_index(2, _ => course.enrol(leader, spring, "ann").text_at("id"))
    })

    expect ids[0] == ids[1] and leader.get("{spring}/students").int_at("students.size") == 1
  })
}

test "only the leader manages a season's students" with scenarios {
  with_season((leader, spring) => {
    ann = student(leader, spring, "ann")
    place = only_student_path(leader, spring)
    expect course.enrol(ann, spring, "bo").status() == 403
    expect ann.get("{spring}/students").status() == 403
    expect ann.delete(place).status() == 403
    expect ann.post("/seasons", `{"name":"Mine"}`).status() == 403

    expect course.enrol(leader, "/seasons/unknown", "bo").status() == 404
    expect leader.post("{spring}/students", `{"email":"not an address"}`).status() == 400

    expect leader.delete(place).status() == 204
    expect leader.delete(place).status() == 404
    expect ann.get("/seasons").int_at("seasons.size") == 0
  })
}
