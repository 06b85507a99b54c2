import server/scenarios { TestClient, anonymous }
import ./course {
  id_of, lines_at, measure, measure_hinge, measure_mill_quarry, past_the_quarry, start_season,
  student, with_season,
}

pub fn outcrops_in(person: TestClient, season: Str) -> List<Text> {
  reply = person.get("{season}/outcrops")
  lines_at(reply, "outcrops", ["outcrop", "easting", "northing", "measurement_ids.size"])
}

test "measurements with one name are at one outcrop while a chain of short steps links them"
    with scenarios {
  with_season((leader, spring) => {
    expect leader.get("{spring}/outcrops").body == `{"outcrops":[]}`

    stops = [0, 100, 50, 151].map(easting => measure(leader, spring, "Stop 1", easting))
    _ = measure(leader, spring, "Stop 2", easting: 50)
    expect outcrops_in(leader, spring) == [`"Stop 1" 50 0 3`, `"Stop 1" 151 0 1`, `"Stop 2" 50 0 1`]
    expect leader.get("{spring}/outcrops").json_at("outcrops.0.measurement_ids")
      == json.encode(stops[..3].map(stop => id_of(stop)))

    expect leader.delete(stops[2]).status() == 204
    expect outcrops_in(leader, spring)
      == [`"Stop 1" 0 0 1`, `"Stop 1" 100 0 1`, `"Stop 1" 151 0 1`, `"Stop 2" 50 0 1`]
  })
}

test "an outcrop's place is its measurements' average, and halves round up" with scenarios {
  with_season((leader, spring) => {
    for (name, easting, northing) in [
      ("Half", -1, 0),
      ("Half", 0, 1),
      ("Thirds", -1, 1),
      ("Thirds", -1, 1),
      ("Thirds", 0, 0),
      ("Corner", 100_000_000, -100_000_000),
      ("Corner", 99_999_999, -99_999_999),
    ] {
      _ = measure(leader, spring, name, easting, northing)
    }

    expect outcrops_in(leader, spring)
      == [`"Half" 0 1 2`, `"Thirds" -1 1 3`, `"Corner" 100000000 -99999999 2`]
  })
}

pub fn stray_json(measurement: Str, name: Str, reversed: Bool) -> Text {
  json.object()
    .put("measurement_id", id_of(measurement))
    .put("recorded_by", "{name}@example.com")
    .put("reversed", reversed)
    .finish()
}

test "an outcrop has a mean and names its strays, until they're corrected" with scenarios {
  with_season((leader, spring) => {
    (ann, bo) = (student(leader, spring, "ann"), student(leader, spring, "bo"))
    quarry = measure_mill_quarry(ann, bo, spring)
    all_but_strays = `{"outcrops":[{"outcrop":"Mill Quarry","easting":412500,"northing":5631230,`
      + `"measurement_ids":`
      + json.encode(quarry.map(path => id_of(path)))
      + `,"mean":{"strike":{"azimuth":30,"quadrant":"N30E"},"dip":45,`
      + `"dip_direction":{"azimuth":120,"quadrant":"S60E"}},"strays":`
    (bos, anns) = (stray_json(quarry[3], "bo", true), stray_json(quarry[4], "ann", false))
    expect ann.get("{spring}/outcrops").body == "{all_but_strays}[{bos},{anns}]}]}"

    course.correct_mill_quarry(bo, quarry)
    expect ann.get("{spring}/outcrops").body == "{all_but_strays}[{anns}]}]}"
  })
}

test "an outcrop where no more than half agree has no mean and no strays" with scenarios {
  with_season((leader, spring) => {
    _ = measure_hinge(leader, spring)
    for dip in [30, 46] { _ = measure(leader, spring, "Bend", strike: 30, dip: dip) }

    expect outcrops_in(leader, spring) == [`"Hinge" 412605 5631200 2`, `"Bend" 0 0 2`]
    reply = leader.get("{spring}/outcrops")
    for at in ["outcrops.0", "outcrops.1"] {
      expect reply.json_at("{at}.mean") == "null" and reply.json_at("{at}.strays") == "[]"
    }
  })
}

test "only the leader and a season's students get its outcrops" with scenarios {
  with_season((leader, spring) => {
    _ = measure(leader, spring, "Quarry")
    expect outcrops_in(student(leader, spring, "ann"), spring) == [`"Quarry" 0 0 1`]

    cy = student(leader, start_season(leader, "Autumn"), "cy")
    expect cy.get("{spring}/outcrops").status() == 404
    expect leader.get("/seasons/unknown/outcrops").status() == 404
    expect anonymous().get("{spring}/outcrops").status() == 401
  })
}

test "another season's readings of the same outcrop change nothing" with scenarios {
  with_season((leader, spring) => {
    autumn = start_season(leader, "Autumn")
    _ = measure_mill_quarry(leader, leader, spring)
    line = "{past_the_quarry}&by=outcrop"
    routes: List<Text> = ["outcrops", "outcrops.csv", "section?{line}", "section.svg?{line}"]
    before = routes.map(route => leader.get("{spring}/{route}").body)
    expect before.all(body => body.contains("Mill Quarry"))

    cy = student(leader, autumn, "cy")
    _ = measure(cy, autumn, "Mill Quarry", 412_500, 5_631_230, strike: 40, dip: 50)
    expect routes.map(route => leader.get("{spring}/{route}").body) == before
    expect outcrops_in(cy, autumn) == [`"Mill Quarry" 412500 5631230 1`]
  })
}
