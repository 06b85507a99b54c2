import server/scenarios { checkpoint, consistently, move_clock }
import ./course {
  forget_password, mailed_code, set_password, student, try_log_in, with_season, with_server,
}

test "a student recovers a forgotten password from a mailed code" with scenarios {
  with_season((leader, spring) => {
    ann = student(leader, spring, "ann")
    since = checkpoint()
    code = mailed_code("ann", () => { expect forget_password("ann").status() == 202 })
    expect since.places_reached(code) == [:mail("ann@example.com")]

    expect set_password("a guess", "granite and gneiss").status() == 403
    expect set_password(code, "short").status() == 400
    expect set_password(code, "granite and gneiss").status() == 204
    expect set_password(code, "used a second time").status() == 403

    expect ann.get("/seasons").status() == 401
    expect try_log_in("ann", "ann password").status() == 401
    expect try_log_in("ann", "granite and gneiss").status() == 200
  })
}

test "the leader can ask for a code too, and it lasts an hour" with scenarios {
  with_server(() => {
    late = mailed_code("leader", () => { _ = forget_password("leader") })
    move_clock(61m)
    expect set_password(late, "granite and gneiss").status() == 403

    in_time = mailed_code("leader", () => { _ = forget_password("leader") })
    move_clock(59m)
    expect set_password(in_time, "granite and gneiss").status() == 204
  })
}

test "a stranger's address gets the same reply, and no mail" with scenarios {
  with_server(() => {
    since = checkpoint()
    expect forget_password("stranger").status() == 202
    expect consistently(20s, () => since.outgoing_calls("MAIL").is_empty())
  })
}
