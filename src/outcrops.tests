import server/scenarios { TestClient, anonymous }
import ./course { id_of, log_in, measure, start_season, student, with_server }

// One line for each outcrop, with its name, its place and how many measurements it has.
fn outcrops_in(person: TestClient, season: Str) -> List<Text> {
  reply = person.get("{season}/outcrops")
  List.filled_by(reply.int_at("outcrops.size"), i => {
    ["outcrop", "easting", "northing", "measurement_ids.size"]
      .map(field => reply.json_at("outcrops.{i}.{field}"))
      .join(" ")
  })
}

test "measurements with one name are at one outcrop while a chain of short steps links them"
    with scenarios {
  with_server(() => {
    leader = log_in("leader")
    spring = start_season(leader, "Spring")
    expect leader.get("{spring}/outcrops").body == `{"outcrops":[]}`

    stops = [0, 100, 50, 151].map(easting => measure(leader, spring, "Stop 1", easting))
    _ = measure(leader, spring, "Stop 2", easting: 50)
    expect outcrops_in(leader, spring) == [`"Stop 1" 50 0 3`, `"Stop 1" 151 0 1`, `"Stop 2" 50 0 1`]
    expect leader.get("{spring}/outcrops").json_at("outcrops.0.measurement_ids")
      == json.encode(stops[..3].map(stop => id_of(stop)))

    expect leader.delete(stops[2]).status() == 204
    expect outcrops_in(leader, spring)
      == [`"Stop 1" 0 0 1`, `"Stop 1" 100 0 1`, `"Stop 1" 151 0 1`, `"Stop 2" 50 0 1`]
  })
}

test "an outcrop's place is its measurements' average, and halves round up" with scenarios {
  with_server(() => {
    leader = log_in("leader")
    spring = start_season(leader, "Spring")
    for (name, easting, northing) in [
      ("Half", -1, 0),
      ("Half", 0, 1),
      ("Thirds", -1, 1),
      ("Thirds", -1, 1),
      ("Thirds", 0, 0),
      ("Corner", 100_000_000, -100_000_000),
      ("Corner", 99_999_999, -99_999_999),
    ] {
      _ = measure(leader, spring, name, easting, northing)
    }

    expect outcrops_in(leader, spring)
      == [`"Half" 0 1 2`, `"Thirds" -1 1 3`, `"Corner" 100000000 -99999999 2`]
  })
}

test "names match whatever their case and surrounding spaces, and the oldest is shown"
    with scenarios {
  with_server(() => {
    leader = log_in("leader")
    spring = start_season(leader, "Spring")
    oldest = measure(leader, spring, " rhôs Fawr")
    for name in ["Rhos Fawr", "RHÔS FAWR\u{a0}", "Rhôs  Fawr", "\tRho\u{302}s fawr "] {
      _ = measure(leader, spring, name)
    }

    _ = measure(leader, spring, "Rhôs Fawr", easting: 500)
    others: List<Text> = [`"Rhos Fawr" 0 0 1`, `"Rhôs  Fawr" 0 0 1`, `"Rhôs Fawr" 500 0 1`]
    expect outcrops_in(leader, spring) == [`" rhôs Fawr" 0 0 3`] + others

    expect leader.put(oldest, course.reading("Rhôs FAWR", 3, 0, "30", 45)).status() == 200
    expect outcrops_in(leader, spring) == [`"Rhôs FAWR" 1 0 3`] + others
  })
}

test "only the leader and a season's students get its outcrops" with scenarios {
  with_server(() => {
    leader = log_in("leader")
    spring = start_season(leader, "Spring")
    _ = measure(leader, spring, "Quarry")
    expect outcrops_in(student(leader, spring, "ann"), spring) == [`"Quarry" 0 0 1`]

    cy = student(leader, start_season(leader, "Autumn"), "cy")
    expect cy.get("{spring}/outcrops").status() == 404
    expect leader.get("/seasons/unknown/outcrops").status() == 404
    expect anonymous().get("{spring}/outcrops").status() == 401
  })
}
