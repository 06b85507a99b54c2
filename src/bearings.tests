import server/scenarios
import ./course { log_in, with_season, with_server }

test "a strike is converted from either notation" with scenarios {
  with_server(() => {
    leader = log_in("leader")
    for strike in ["330", "N30W"] {
      reply = leader.get("/convert?strike={strike}")
      expect reply.json_at("strike") == `{"azimuth":330,"quadrant":"N30W"}`
      expect reply.json_at("dip_direction") == `{"azimuth":60,"quadrant":"N60E"}`
    }

    refusal = leader.get("/convert?strike=360")
    expect refusal.status() == 400 and refusal.contains("from 0 to 359")
  })
}

test "every azimuth converts to a quadrant bearing and back, with its dip direction"
    with scenarios {
  with_server(() => {
    leader = log_in("leader")
    replies = List.filled_by(360, azimuth => leader.get("/convert?strike={azimuth}"))
    for azimuth, reply in replies {
      expect reply.int_at("strike.azimuth") == azimuth
      expect leader.get("/convert?strike={reply.text_at("strike.quadrant")}").body == reply.body
      expect reply.json_at("dip_direction") == replies[(azimuth + 90) % 360].json_at("strike")
    }
  })
}

test "a strike may have a point and zeros, but no other fraction" with scenarios {
  with_season((leader, spring) => {
    path = "{spring}/measurements"
    for strike in ["30.0", `"30.00"`, `"N30.0E"`] {
      body = `{"outcrop":"Mill Quarry","easting":412500,"northing":5631230,"dip":45.0,"strike":`
      saved = leader.post(path, "{body}{strike}}")
      expect saved.status() == 201
      expect saved.json_at("strike") == `{"azimuth":30,"quadrant":"N30E"}`

      corrected = leader.put("{path}/{saved.text_at("id")}", "{body}{strike}}")
      expect corrected.body == saved.body
    }

    converted = leader.get("/convert?strike=210.0")
    expect converted.json_at("strike") == `{"azimuth":210,"quadrant":"S30W"}`
    expect converted.int_at("dip_direction.azimuth") == 300

    // The last is too close to 30 for a float to tell them apart.
    for strike in [
      "30.5",
      `"30.01"`,
      `"30."`,
      `".0"`,
      "360.0",
      `"N91.0E"`,
      "30.00000000000000001",
    ] {
      expect leader.post(path, course.reading("Mill Quarry", 0, 0, strike, 45)).status() == 400
      expect leader.get("/convert?strike={strike.trim_chars("\"")}").status() == 400
    }
  })
}
