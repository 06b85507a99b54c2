// Tests of the sections that carry each bed along its strike.
import server/scenarios { Reply }
import ./course {
  along_strike, lines_at, measure, measure_ridge_ford_and_barn, past_the_quarry, with_season,
}
import ./section_routes { beds_in }

fn landings_in(reply: Reply) -> List<Text> {
  lines_at(reply, "beds", ["outcrop", "along", "moved"])
}

test "a bed is carried along its strike, whichever way it dips or the line runs" with scenarios {
  with_season((leader, spring) => {
    quarry = measure(leader, spring, "Mill Quarry", 412_500, 5_631_230, strike: 30, dip: 45)
    reply = leader.get("{spring}/section?{along_strike}")
    expect beds_in(reply) == [`"Mill Quarry" 482.7 -30.0 40.9 "end"`]
    expect reply.text_at("beds.0.moved") == "strike"

    correction = course.reading("Mill Quarry", 412_500, 5_631_230, `"S30W"`, 45)
    expect leader.put(quarry, correction).status() == 200
    expect beds_in(leader.get("{spring}/section?{along_strike}"))
      == [`"Mill Quarry" 482.7 -30.0 40.9 "start"`]
    swapped = leader.get("{spring}/section?start=413000,5631200&end=412000,5631200&project=strike")
    expect beds_in(swapped) == [`"Mill Quarry" 517.3 30.0 40.9 "end"`]

    plain = leader.get("{spring}/section?{past_the_quarry}")
    expect plain.json_at("beds.0.along") == "500.0" and not plain.contains("moved")
  })
}

test "carried beds are in order of where they land" with scenarios {
  with_season((leader, spring) => {
    measure_ridge_ford_and_barn(leader, spring)
    expect landings_in(leader.get("{spring}/section?{along_strike}"))
      == [`"Barn" 490.0 "strike"`, `"Ridge" 500.0 "strike"`, `"Ford" 500.0 "strike"`]
    expect beds_in(leader.get("{spring}/section?{past_the_quarry}")) == [
      `"Ford" 420.0 80.0 22.2 "end"`,
      `"Barn" 490.0 -90.0 60.0 "end"`,
      `"Ridge" 560.0 -60.0 22.2 "end"`,
    ]
  })
}

// They land at 500.035, 500 and 499.965.
test "beds that show the same distance along are oldest first, however they were moved"
    with scenarios {
  with_season((leader, spring) => {
    by = each("", "&by=outcrop")
    _ = measure(leader, spring, "Oldest", 412_500, 5_631_198, strike: 1, dip: 30)
    _ = measure(leader, spring, "Level", 412_500, 5_631_250, strike: 1, dip: 0)
    _ = measure(leader, spring, "Newest", 412_500, 5_631_202, strike: 1, dip: 30)
    expect landings_in(leader.get("{spring}/section?{along_strike}{by}"))
      == [`"Oldest" 500.0 "strike"`, `"Level" 500.0 "square"`, `"Newest" 500.0 "strike"`]
  })
}

test "a level bed is moved square, and a vertical one is carried" with scenarios {
  with_season((leader, spring) => {
    _ = measure(leader, spring, "Flat", 412_700, 5_631_250, strike: 30, dip: 0)
    _ = measure(leader, spring, "Wall", 412_700, 5_631_250, strike: 30, dip: 90)
    reply = leader.get("{spring}/section?{along_strike}")
    expect landings_in(reply) == [`"Wall" 671.1 "strike"`, `"Flat" 700.0 "square"`]
    expect reply.json_at("beds.0.apparent_dip") == "90.0"
  })
}

test "a mean is carried from its outcrop's place, and a disputed reading from its own"
    with scenarios {
  with_season((leader, spring) => {
    _ = measure(leader, spring, "Mill Quarry", 412_500, 5_631_230, strike: 28, dip: 44)
    _ = measure(leader, spring, "Mill Quarry", 412_503, 5_631_232, strike: 30, dip: 45)
    _ = measure(leader, spring, "Mill Quarry", 412_498, 5_631_229, strike: 32, dip: 46)
    _ = measure(leader, spring, "Hinge", 412_600, 5_631_220, strike: 30, dip: 45)
    _ = measure(leader, spring, "Hinge", 412_610, 5_631_220, strike: 210, dip: 45)
    reply = leader.get("{spring}/section?{along_strike}&by=outcrop")
    expect landings_in(reply)
      == [`"Mill Quarry" 482.7 "strike"`, `"Hinge" 588.5 "strike"`, `"Hinge" 598.5 "strike"`]
    expect reply.int_at("beds.0.readings") == 3
    expect [0, 1, 2].map(i => reply.json_at("beds.{i}.disputed")) == ["false", "true", "true"]
  })
}

// The trend is rounded from 36.87 to 36.9, which would put the bed at 2499.9.
test "a crossing comes from the line's two points, and not its rounded trend" with scenarios {
  with_season((leader, spring) => {
    _ = measure(leader, spring, "Crag", 1_500, 1_900, strike: 0, dip: 20)
    path = "{spring}/section?start=0,0&end=3000,4000"
    reply = leader.get("{path}&project=strike")
    expect reply.json_at("beds.0.along") == "2500.0" and reply.json_at("beds.0.offset") == "60.0"
    expect leader.get(path).json_at("beds.0.along") == "2420.0"
  })
}

test "a wall whose strike is the rounded trend looks level, and is still carried" with scenarios {
  with_season((leader, spring) => {
    _ = measure(leader, spring, "Wall", 500, 289, strike: 60, dip: 90)
    path = "{spring}/section?start=0,0&end=1000,578"
    (square, carried) = (leader.get(path), leader.get("{path}&project=strike"))
    for reply in [square, carried] {
      expect reply.json_at("trend") == "60.0" and reply.json_at("length") == "1155.0"
      expect beds_in(reply) == [`"Wall" 577.5 0.0 0.0 null`]
    }

    expect carried.text_at("beds.0.moved") == "strike"
  })
}

test "a crossing counts at an end of the line, and from a bed that's past one" with scenarios {
  with_season((leader, spring) => {
    _ = measure(leader, spring, "To the end", 412_970, 5_631_170, strike: 45, dip: 30)
    _ = measure(leader, spring, "From past it", 413_030, 5_631_260, strike: 45, dip: 30)
    _ = measure(leader, spring, "To the start", 412_030, 5_631_230, strike: 225, dip: 30)
    expect landings_in(leader.get("{spring}/section?{along_strike}")) == [
      `"To the start" 0.0 "strike"`,
      `"From past it" 970.0 "strike"`,
      `"To the end" 1000.0 "strike"`,
    ]
  })
}

test "a near bed whose strike misses the line is moved square, and a far one is left out"
    with scenarios {
  with_season((leader, spring) => {
    _ = measure(leader, spring, "Crosses at 1001", 412_971, 5_631_170, strike: 45)
    _ = measure(leader, spring, "Crosses at -0.02", 412_000, 5_631_201, strike: 1)
    _ = measure(leader, spring, "Parallel", 412_300, 5_631_250, strike: 90)
    _ = measure(leader, spring, "On the line", 412_400, 5_631_200, strike: 270)
    _ = measure(leader, spring, "Past the start", 411_950, 5_631_200, strike: 0)
    _ = measure(leader, spring, "Glancing", 412_100, 5_631_190, strike: 89)
    _ = measure(leader, spring, "Far", 412_500, 5_631_301, strike: 0)
    expect landings_in(leader.get("{spring}/section?{along_strike}")) == [
      `"Past the start" -50.0 "square"`,
      `"Crosses at -0.02" 0.0 "square"`,
      `"Parallel" 300.0 "square"`,
      `"On the line" 400.0 "square"`,
      `"Glancing" 672.9 "strike"`,
      `"Crosses at 1001" 971.0 "square"`,
    ]
  })
}

test "a section can be projected along strike, and in no other way" with scenarios {
  with_season((leader, spring) => {
    for route in ["section", "section.svg"] {
      path = "{spring}/{route}?{past_the_quarry}"
      expect leader.get("{path}&project=strike").status() == 200
      for project in ["dip", "", "square", "Strike", "0", "null", "strike&project=dip"] {
        expect leader.get("{path}&project={project}").status() == 400
      }
    }
  })
}
