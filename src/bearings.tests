import server/scenarios
import ./course { log_in, with_server }

test "a strike is converted from either notation" with scenarios {
  with_server(() => {
    leader = log_in("leader")
    for strike in ["330", "N30W"] {
      reply = leader.get("/convert?strike={strike}")
      expect reply.json_at("strike") == `{"azimuth":330,"quadrant":"N30W"}`
      expect reply.json_at("dip_direction") == `{"azimuth":60,"quadrant":"N60E"}`
    }

    refusal = leader.get("/convert?strike=360")
    expect refusal.status() == 400 and refusal.contains("from 0 to 359")
  })
}

test "every azimuth converts to a quadrant bearing and back, with its dip direction"
    with scenarios {
  with_server(() => {
    leader = log_in("leader")
    replies = List.filled_by(360, azimuth => leader.get("/convert?strike={azimuth}"))
    for azimuth, reply in replies {
      expect reply.int_at("strike.azimuth") == azimuth
      expect leader.get("/convert?strike={reply.text_at("strike.quadrant")}").body == reply.body
      expect reply.json_at("dip_direction") == replies[(azimuth + 90) % 360].json_at("strike")
    }
  })
}
