import server/scenarios { Reply, TestClient }
import ./compass { Azimuth }
import ./course {
  id_of, lines_at, log_in, measure, measure_hinge, measure_mill_quarry, start_season, student,
  with_season, with_server,
}
import ./dips { Dip }
import ./plot { Spot, read_plot }

fn beds_in(reply: Reply) -> List<Text> {
  lines_at(reply, "beds", ["outcrop", "along", "offset", "apparent_dip", "dips_toward"])
}

test "a section gives the apparent dip of each nearby bed, in order along it" with scenarios {
  with_season((leader, spring) => {
    ann = student(leader, spring, "ann")
    _ = measure(ann, spring, "Oblique", easting: 700, northing: -100, strike: 225, dip: 45)
    _ = measure(ann, spring, "Across", easting: 200, northing: 30, strike: 0, dip: 40)
    _ = measure(leader, spring, "Along", easting: 1_050, northing: 0, strike: 270, dip: 90)
    _ = measure(ann, spring, "Far", easting: 500, northing: 101)
    _ = measure(leader, start_season(leader, "Autumn"), "Another season's", easting: 500)

    eastward = ann.get("{spring}/section?start=0,0&end=1000,0")
    expect eastward.json_at("trend") == "90.0" and eastward.json_at("length") == "1000.0"
    expect beds_in(eastward) == [
      `"Across" 200.0 -30.0 40.0 "end"`,
      `"Oblique" 700.0 100.0 35.3 "start"`,
      `"Along" 1050.0 0.0 0.0 null`,
    ]

    westward = ann.get("{spring}/section?start=1000,0&end=0,0&within=30")
    expect beds_in(westward) == [`"Across" 800.0 30.0 40.0 "start"`]
    expect ann.get("{spring}/section?start=0,0&end=1000,0&within=101").int_at("beds.size") == 4

    picture = ann.get("{spring}/section.svg?start=0,0&end=1000,0")
    expect picture.header("content-type") == "image/svg+xml"
    expect picture.contains("Oblique") and picture.contains("35.3°") and not picture.contains("Far")
  })
}

// A line of 2 km from a point, toward this azimuth as nearly as whole metres allow.
fn line_toward(easting: Int, northing: Int, azimuth: Int) -> Text {
  heading = F64(azimuth).to_radians()
  east = (2_000.0 * heading.sin()).round().to_int_clamped(-2_000, 2_000)
  north = (2_000.0 * heading.cos()).round().to_int_clamped(-2_000, 2_000)
  "start={easting},{northing}&end={easting + east},{northing + north}"
}

// The vertical bed would show 90 along its strike if the trend were out by a tenth of a degree.
test "for every strike, two points across it give the true dip, and two along it give zero"
    with scenarios {
  set_time_limit(2m)
  with_server(() => {
    leader = log_in("leader")
    for strike in 0..360 {
      season = start_season(leader, "{strike}")
      (easting, northing, dip) = (412_500, 5_631_230, 1 + strike % 89)
      for bed_dip in [dip, 90] {
        _ = measure(leader, season, "Quarry", easting, northing, strike, bed_dip)
      }

      for (turn, expected) in [
        (0, "0.0 null, 0.0 null"),
        (90, "{dip}.0 \"end\", 90.0 null"),
        (180, "0.0 null, 0.0 null"),
        (270, "{dip}.0 \"start\", 90.0 null"),
      ] {
        reply = leader.get("{season}/section?{line_toward(easting, northing, strike + turn)}")
        shown = [0, 1].map(i => {
          "{reply.json_at("beds.{i}.apparent_dip")} {reply.json_at("beds.{i}.dips_toward")}"
        })

        expect shown.join(", ") == expected
      }
    }
  })
}

// These are small, so that some beds are near a line and some aren't.
type Nearby = Int where -40 <= it <= 40
type Reach = Int where 0 <= it <= 40
data ModelBed { x: Nearby, y: Nearby, strike: Azimuth, dip: Dip }
data ModelLine { x: Nearby, y: Nearby, east: Nearby, north: Nearby, within: Reach }
type ModelBeds = List<ModelBed> where it.size <= 12
type ModelLines = List<ModelLine> where it.size <= 12

fn float_at(reply: Reply, path: Str) -> F64 {
  reply.json_at(path).to_float() else panic("{path} isn't a number")
}

fn is_to_a_tenth(shown: F64, exact: F64) -> Bool { (shown - exact).abs() <= 0.050001 }

// On a grid this small, a strike that's nearly parallel or nearly meets an end does so exactly.
fn model_crossing(bed: ModelBed, along: F64, offset: F64, heading: F64, length: F64) -> F64? {
  turn = F64(bed.strike).to_radians() - heading
  if bed.dip == 0 or turn.sin().abs() < 1e-9 { return none }
  crossing = along - offset / turn.tan()
  if -1e-8 <= crossing <= length + 1e-8 { crossing } else { none }
}

// The model uses angles where the code uses products, and tangents where it uses sines.
fn check_section(person: TestClient, season: Str, beds: [ModelBed], line: ModelLine) {
  ModelLine { x, y, east, north, within } = line
  path = "{season}/section?start={x},{y}&end={x + east},{y + north}&within={within}"
  (reply, carried) = (person.get(path), person.get("{path}&project=strike"))
  if (east, north) == (0, 0) {
    expect reply.status() == 400 and carried.status() == 400
    return
  }

  (heading, length) = (F64(east).atan2(F64(north)), F64(east).hypot(F64(north)))
  trend = float_at(reply, "trend")
  expect is_to_a_tenth(trend, (heading.to_degrees() + 360.0) % 360.0)
  expect is_to_a_tenth(float_at(reply, "length"), length) and reply.int_at("within") == within

  shown = List.filled_by(reply.int_at("beds.size"), i => reply.text_at("beds.{i}.outcrop"))
  expect List.filled_by(shown.size, i => float_at(reply, "beds.{i}.along")).is_sorted()
  landed = List.filled_by(carried.int_at("beds.size"), i => carried.text_at("beds.{i}.outcrop"))
  expect landed.sorted() == shown.sorted()
  expect List
    .filled_by(landed.size, i => {
      (float_at(carried, "beds.{i}.along"), plot.number(landed[i].trim_prefix("Bed ")))
    })
    .is_sorted()

  var near_count = 0
  for number, bed in beds {
    range = F64(bed.x - x).hypot(F64(bed.y - y))
    turn = F64(bed.x - x).atan2(F64(bed.y - y)) - heading
    (along, offset) = (range * turn.cos(), range * turn.sin())

    // On a grid this small, a bed that isn't right on the boundary is much further from it than
    // this.
    if (along - along.clamp(0.0, length)).hypot(offset) > F64(within) + 1e-9 { continue }
    near_count += 1
    at = "beds.{shown.find("Bed {number}") else panic("bed {number} is missing")}"
    expect (reply.int_at("{at}.strike.azimuth"), reply.int_at("{at}.dip")) == (bed.strike, bed.dip)
    expect is_to_a_tenth(float_at(reply, "{at}.along"), along)
    expect is_to_a_tenth(float_at(reply, "{at}.offset"), offset)

    downhill = (trend - F64(bed.strike + 90)).to_radians().cos()
    slope = if downhill.abs() < 1e-9 { 0.0 } else { F64(bed.dip).to_radians().tan() * downhill }
    apparent = float_at(reply, "{at}.apparent_dip")
    expect is_to_a_tenth(apparent, slope.atan().to_degrees().abs())
    lower_end = if slope > 0.0 { `"end"` } else { `"start"` }
    expect reply.json_at("{at}.dips_toward")
      == if apparent == 0.0 or apparent == 90.0 { "null" } else { lower_end }

    to = "beds.{landed.find("Bed {number}") else panic("bed {number} is missing")}"
    crossing = model_crossing(bed, along, offset, heading, length)
    expect is_to_a_tenth(float_at(carried, "{to}.along"), crossing else along)
    expect carried.text_at("{to}.moved") == if crossing is none { "square" } else { "strike" }
    for field in ["measurement_id", "offset", "strike", "dip", "apparent_dip", "dips_toward"] {
      expect carried.json_at("{to}.{field}") == reply.json_at("{at}.{field}")
    }
  }

  expect shown.size == near_count
}

fn check_sections(beds: [ModelBed], lines: [ModelLine]) {
  with_season((leader, spring) => {
    for number, bed in beds {
      _ = measure(leader, spring, "Bed {number}", bed.x, bed.y, bed.strike, bed.dip)
    }

    for line in lines { check_section(leader, spring, beds, line) }
  })
}

test "any section agrees with a plain model" (beds: ModelBeds, lines: ModelLines) with scenarios {
  set_time_limit(2m)
  check_sections(beds, lines)
}

test "a fan of sections through scattered beds agrees with the model" with scenarios {
  beds = List.filled_by(40, i => {
    ModelBed { x: i * 29 % 81 - 40, y: i * 47 % 81 - 40, strike: i * 101 % 360, dip: i * 30 % 91 }
  })

  var lines = List<ModelLine>()
  for east in [-30, -7, 0, 12, 30] {
    for north in [-30, -16, 0, 9, 30] {
      lines.push(ModelLine { x: 3, y: -5, east, north, within: 15 })
    }
  }

  check_sections(beds, lines)
}

test "strikes that run along a line or through its ends agree with the model" with scenarios {
  (east, north) = each((20, 0), (0, -20), (-20, 20), (20, 20), (20, -10))
  beds = List.filled_by(200, i => {
    ModelBed { x: i % 5 * 10 - 20, y: i / 5 % 5 * 10 - 20, strike: i / 25 * 45, dip: 30 }
  })

  check_sections(beds, [ModelLine { x: 0, y: 0, east, north, within: 15 }])
}

test "a section needs two different points, in a notebook that's open to the caller"
    with scenarios {
  with_season((leader, spring) => {
    for query in [
      "start=5,5&end=5,5",
      "start=5,5",
      "start=5&end=6,6",
      "start=5,5,5&end=6,6",
      "start=51.5,-0.1&end=6,6",
      "start=0,100000001&end=6,6",
      "start=5,5&end=6,6&within=-1",
      "start=5,5&end=6,6&within=",
      "start=5,5&end=5,5&by=outcrop",
    ] {
      expect leader.get("{spring}/section?{query}").status() == 400
    }

    expect leader.get("{spring}/section?start=5,5&end=6,6").int_at("beds.size") == 0
    cy = student(leader, start_season(leader, "Autumn"), "cy")
    expect cy.get("{spring}/section?start=5,5&end=6,6").status() == 404
    expect cy.get("{spring}/section.svg?start=5,5&end=6,6").status() == 404
  })
}

const past_the_quarry = "start=412000,5631200&end=413000,5631200"

test "a section by outcrop shows a mean as one bed, at its outcrop's place" with scenarios {
  with_season((leader, spring) => {
    (ann, bo) = (student(leader, spring, "ann"), student(leader, spring, "bo"))
    quarry = measure_mill_quarry(ann, bo, spring)
    path = "{spring}/section?{past_the_quarry}"
    bed = `"outcrop":"Mill Quarry","along":500.0,"offset":-30.0,`
    slope =
      `"strike":{"azimuth":30,"quadrant":"N30E"},"dip":45,"apparent_dip":40.9,"dips_toward":"end"`
    all_but_count = `[{"measurement_id":null,` + bed + slope
    expect ann.get("{path}&by=outcrop").json_at("beds")
      == all_but_count + `,"readings":3,"disputed":false}]`
    expect ann.get("{path}&by=outcrop&within=30").int_at("beds.size") == 1
    expect ann.get("{path}&by=outcrop&within=29").int_at("beds.size") == 0

    plain = ann.get(path)
    expect plain.int_at("beds.size") == 5 and ann.get("{path}&within=29").int_at("beds.size") == 2
    expect plain.json_at("beds.4")
      == "\{\"measurement_id\":\"{id_of(quarry[1])}\","
        + `"outcrop":" mill quarry","along":503.0,"offset":-32.0,`
        + slope
        + "}"

    course.correct_mill_quarry(bo, quarry)
    expect ann.get("{path}&by=outcrop").json_at("beds")
      == all_but_count + `,"readings":4,"disputed":false}]`
  })
}

test "a section by outcrop shows a disputed outcrop's near readings singly" with scenarios {
  with_season((leader, spring) => {
    hinge = measure_hinge(leader, spring)
    reply = leader.get("{spring}/section?{past_the_quarry}&by=outcrop")
    expect beds_in(reply) == [`"Hinge" 600.0 0.0 40.9 "end"`, `"Hinge" 610.0 0.0 40.9 "start"`]
    for i, measurement in hinge {
      expect reply.text_at("beds.{i}.measurement_id") == id_of(measurement)
      expect reply.int_at("beds.{i}.readings") == 1 and reply.json_at("beds.{i}.disputed") == "true"
    }

    // This takes the outcrop's place off the line. A mean comes between two beds that are as far
    // along.
    _ = measure(leader, spring, "Crag", 412_610, 5_631_201, strike: 0, dip: 20)
    _ = measure(leader, spring, "HINGE", 412_610, 5_631_202, strike: 90, dip: 45)
    _ = measure(leader, spring, "Hinge", 412_610, 5_631_240, strike: 270, dip: 45)
    expect beds_in(leader.get("{spring}/section?{past_the_quarry}&by=outcrop&within=2")) == [
      `"Hinge" 600.0 0.0 40.9 "end"`,
      `"Hinge" 610.0 0.0 40.9 "start"`,
      `"Crag" 610.0 -1.0 20.0 "end"`,
      `"HINGE" 610.0 -2.0 0.0 null`,
    ]
  })
}

// One line for each trace in a drawing, with its label, its apparent dip and the way that it
// points.
fn traces_in(picture: Reply) -> List<Text> {
  read_plot(picture.body).marks.filter(mark => mark.labels.size == 2).map(trace => {
    "{trace.labels[0].text}, {trace.labels[1].text}, {trace.strokes[0].heading().to_fixed(1)}"
  })
}

test "a drawing by outcrop says so, counts each mean's readings and marks disputed ones"
    with scenarios {
  with_season((leader, spring) => {
    _ = measure_mill_quarry(leader, leader, spring)
    path = "{spring}/section.svg?{past_the_quarry}"
    picture = leader.get("{path}&by=outcrop")
    expect read_plot(picture.body).labels.any(label => label.text.contains("outcrop means"))
    expect traces_in(picture) == ["Mill Quarry (3), 40.9°, 130.9"]
    expect traces_in(leader.get("{path}&by=outcrop&within=29")).is_empty()

    _ = measure_hinge(leader, spring)
    _ = measure(leader, spring, "<The long cutting by the road>", 412_900, 5_631_200, 0, 20)
    expect traces_in(leader.get("{path}&by=outcrop")) == [
      "Mill Quarry (3), 40.9°, 130.9",
      "Hinge (?), 40.9°, 130.9",
      "Hinge (?), 40.9°, -130.9",
      "<The long cutting by… (1), 20.0°, 110.0",
    ]

    plain = leader.get(path)
    expect not plain.contains("mean") and traces_in(plain).size == 8
    expect traces_in(plain).all(trace => not trace.contains("("))
  })
}

test "a section can be by outcrop, and by nothing else" with scenarios {
  with_season((leader, spring) => {
    for route in ["section", "section.svg"] {
      path = "{spring}/{route}?{past_the_quarry}"
      expect leader.get("{path}&by=outcrop").status() == 200
      for by in ["author", "", "Outcrop", "outcrops", "0", "null", "outcrop&by=author"] {
        expect leader.get("{path}&by={by}").status() == 400
      }
    }
  })
}

const along_strike = "{past_the_quarry}&project=strike"

fn landings_in(reply: Reply) -> List<Text> {
  lines_at(reply, "beds", ["outcrop", "along", "moved"])
}

test "a bed is carried along its strike, whichever way it dips or the line runs" with scenarios {
  with_season((leader, spring) => {
    quarry = measure(leader, spring, "Mill Quarry", 412_500, 5_631_230, strike: 30, dip: 45)
    reply = leader.get("{spring}/section?{along_strike}")
    expect beds_in(reply) == [`"Mill Quarry" 482.7 -30.0 40.9 "end"`]
    expect reply.text_at("beds.0.moved") == "strike"

    correction = course.reading("Mill Quarry", 412_500, 5_631_230, `"S30W"`, 45)
    expect leader.put(quarry, correction).status() == 200
    expect beds_in(leader.get("{spring}/section?{along_strike}"))
      == [`"Mill Quarry" 482.7 -30.0 40.9 "start"`]
    swapped = leader.get("{spring}/section?start=413000,5631200&end=412000,5631200&project=strike")
    expect beds_in(swapped) == [`"Mill Quarry" 517.3 30.0 40.9 "end"`]

    plain = leader.get("{spring}/section?{past_the_quarry}")
    expect plain.json_at("beds.0.along") == "500.0" and not plain.contains("moved")
  })
}

fn measure_ridge_ford_and_barn(person: TestClient, season: Str) {
  _ = measure(person, season, "Ridge", 412_560, 5_631_260, strike: 45, dip: 30)
  _ = measure(person, season, "Ford", 412_420, 5_631_120, strike: 45, dip: 30)
  _ = measure(person, season, "Barn", 412_490, 5_631_290, strike: 0, dip: 60)
}

test "carried beds are in order of where they land" with scenarios {
  with_season((leader, spring) => {
    measure_ridge_ford_and_barn(leader, spring)
    expect landings_in(leader.get("{spring}/section?{along_strike}"))
      == [`"Barn" 490.0 "strike"`, `"Ridge" 500.0 "strike"`, `"Ford" 500.0 "strike"`]
    expect beds_in(leader.get("{spring}/section?{past_the_quarry}")) == [
      `"Ford" 420.0 80.0 22.2 "end"`,
      `"Barn" 490.0 -90.0 60.0 "end"`,
      `"Ridge" 560.0 -60.0 22.2 "end"`,
    ]
  })
}

// They land at 500.035, 500 and 499.965.
test "beds that show the same distance along are oldest first, however they were moved"
    with scenarios {
  with_season((leader, spring) => {
    by = each("", "&by=outcrop")
    _ = measure(leader, spring, "Oldest", 412_500, 5_631_198, strike: 1, dip: 30)
    _ = measure(leader, spring, "Level", 412_500, 5_631_250, strike: 1, dip: 0)
    _ = measure(leader, spring, "Newest", 412_500, 5_631_202, strike: 1, dip: 30)
    expect landings_in(leader.get("{spring}/section?{along_strike}{by}"))
      == [`"Oldest" 500.0 "strike"`, `"Level" 500.0 "square"`, `"Newest" 500.0 "strike"`]
  })
}

test "a level bed is moved square, and a vertical one is carried" with scenarios {
  with_season((leader, spring) => {
    _ = measure(leader, spring, "Flat", 412_700, 5_631_250, strike: 30, dip: 0)
    _ = measure(leader, spring, "Wall", 412_700, 5_631_250, strike: 30, dip: 90)
    reply = leader.get("{spring}/section?{along_strike}")
    expect landings_in(reply) == [`"Wall" 671.1 "strike"`, `"Flat" 700.0 "square"`]
    expect reply.json_at("beds.0.apparent_dip") == "90.0"
  })
}

test "a mean is carried from its outcrop's place, and a disputed reading from its own"
    with scenarios {
  with_season((leader, spring) => {
    _ = measure(leader, spring, "Mill Quarry", 412_500, 5_631_230, strike: 28, dip: 44)
    _ = measure(leader, spring, "Mill Quarry", 412_503, 5_631_232, strike: 30, dip: 45)
    _ = measure(leader, spring, "Mill Quarry", 412_498, 5_631_229, strike: 32, dip: 46)
    _ = measure(leader, spring, "Hinge", 412_600, 5_631_220, strike: 30, dip: 45)
    _ = measure(leader, spring, "Hinge", 412_610, 5_631_220, strike: 210, dip: 45)
    reply = leader.get("{spring}/section?{along_strike}&by=outcrop")
    expect landings_in(reply)
      == [`"Mill Quarry" 482.7 "strike"`, `"Hinge" 588.5 "strike"`, `"Hinge" 598.5 "strike"`]
    expect reply.int_at("beds.0.readings") == 3
    expect [0, 1, 2].map(i => reply.json_at("beds.{i}.disputed")) == ["false", "true", "true"]
  })
}

// The trend is rounded from 36.87 to 36.9, which would put the bed at 2499.9.
test "a crossing comes from the line's two points, and not its rounded trend" with scenarios {
  with_season((leader, spring) => {
    _ = measure(leader, spring, "Crag", 1_500, 1_900, strike: 0, dip: 20)
    path = "{spring}/section?start=0,0&end=3000,4000"
    reply = leader.get("{path}&project=strike")
    expect reply.json_at("beds.0.along") == "2500.0" and reply.json_at("beds.0.offset") == "60.0"
    expect leader.get(path).json_at("beds.0.along") == "2420.0"
  })
}

test "a crossing counts at an end of the line, and from a bed that's past one" with scenarios {
  with_season((leader, spring) => {
    _ = measure(leader, spring, "To the end", 412_970, 5_631_170, strike: 45, dip: 30)
    _ = measure(leader, spring, "From past it", 413_030, 5_631_260, strike: 45, dip: 30)
    _ = measure(leader, spring, "To the start", 412_030, 5_631_230, strike: 225, dip: 30)
    expect landings_in(leader.get("{spring}/section?{along_strike}")) == [
      `"To the start" 0.0 "strike"`,
      `"From past it" 970.0 "strike"`,
      `"To the end" 1000.0 "strike"`,
    ]
  })
}

test "a near bed whose strike misses the line is moved square, and a far one is left out"
    with scenarios {
  with_season((leader, spring) => {
    _ = measure(leader, spring, "Crosses at 1001", 412_971, 5_631_170, strike: 45)
    _ = measure(leader, spring, "Crosses at -0.02", 412_000, 5_631_201, strike: 1)
    _ = measure(leader, spring, "Parallel", 412_300, 5_631_250, strike: 90)
    _ = measure(leader, spring, "On the line", 412_400, 5_631_200, strike: 270)
    _ = measure(leader, spring, "Past the start", 411_950, 5_631_200, strike: 0)
    _ = measure(leader, spring, "Glancing", 412_100, 5_631_190, strike: 89)
    _ = measure(leader, spring, "Far", 412_500, 5_631_301, strike: 0)
    expect landings_in(leader.get("{spring}/section?{along_strike}")) == [
      `"Past the start" -50.0 "square"`,
      `"Crosses at -0.02" 0.0 "square"`,
      `"Parallel" 300.0 "square"`,
      `"On the line" 400.0 "square"`,
      `"Glancing" 672.9 "strike"`,
      `"Crosses at 1001" 971.0 "square"`,
    ]
  })
}

// A spot in a drawing past the quarry, as metres along the line and to its right. The line takes
// 800 pixels.
fn on_the_ground(spot: Spot) -> Text {
  "{((spot.x - 80.0) / 0.8).to_fixed(0)},{((spot.y - 190.0) / 0.8).to_fixed(0)}"
}

test "a drawing along strike says so, and ties each carried bed's symbol to its crossing"
    with scenarios {
  with_season((leader, spring) => {
    by = each("", "&by=outcrop")
    measure_ridge_ford_and_barn(leader, spring)
    _ = measure(leader, spring, "Flat", 412_700, 5_631_250, strike: 30, dip: 0)
    _ = measure(leader, spring, "Wall", 412_700, 5_631_250, strike: 30, dip: 90)
    picture = read_plot(leader.get("{spring}/section.svg?{along_strike}{by}").body)
    expect picture.labels.any(label => label.text.contains("projected along strike"))

    // The first mark is the north arrow.
    (symbols, traces) = (picture.marks[1..6], picture.marks[6..])
    expect symbols.map(symbol => on_the_ground(symbol.at))
      == ["490,-90", "560,-60", "420,80", "700,-50", "700,-50"]
    expect picture.dashed.map(tie => "{on_the_ground(tie.from)} to {on_the_ground(tie.to)}")
      == ["490,-90 to 490,0", "560,-60 to 500,0", "420,80 to 500,0", "700,-50 to 671,0"]
    expect traces.map(trace => trace.labels[0].text.trim_suffix(" (1)"))
      == ["Barn", "Ridge", "Ford", "Wall", "Flat"]
    expect traces.map(trace => trace.at.x)
      == picture.dashed.map(tie => tie.to.x) + [symbols[4].at.x]

    plain = leader.get("{spring}/section.svg?{past_the_quarry}{by}")
    expect read_plot(plain.body).dashed.is_empty() and not plain.contains("projected")
  })
}

test "beds that land together have labels side by side, and others keep theirs" with scenarios {
  with_season((leader, spring) => {
    measure_ridge_ford_and_barn(leader, spring)
    reply = leader.get("{spring}/section.svg?{along_strike}")
    carried = read_plot(reply.body)
    expect carried.traces().map(trace => (trace.at.x - 80.0) / 0.8) == [490.0, 500.0, 500.0]
    expect traces_in(reply) == ["Barn, 60.0°, 150.0", "Ridge, 22.2°, 112.2", "Ford, 22.2°, 112.2"]
    expect carried.has_readable_labels()

    square = read_plot(leader.get("{spring}/section.svg?{past_the_quarry}").body)
    expect square.traces().map(trace => (trace.at.x - 80.0) / 0.8) == [420.0, 490.0, 560.0]
    expect square.thin.is_empty()
    expect square.traces().all(trace => trace.labels.all(label => label.at.x == trace.at.x + 4.0))
  })
}

test "sixty beds at one end of the line all have labels" with scenarios {
  with_season((leader, spring) => {
    (easting, names) = (each(412_000, 413_000), List.filled_by(60, i => "Bed {i + 1}"))
    for name in names { _ = measure(leader, spring, name, easting, 5_631_200) }
    picture = read_plot(leader.get("{spring}/section.svg?{past_the_quarry}").body)
    expect picture.labelled_traces().map(trace => trace.labels[0].text) == names
    expect picture.has_readable_labels() and picture.said_unlabelled() == 0
  })
}

test "of 300 beds, all are drawn and at least sixty have labels" with scenarios {
  with_season((leader, spring) => {
    for i in 0..300 {
      _ = measure(leader, spring, "Bed {i}", 412_000 + 3 * i, 5_631_200)
    }

    picture = read_plot(leader.get("{spring}/section.svg?{past_the_quarry}").body)
    expect picture.traces().size == 300 and picture.marks.count(mark => mark.at.y == 190.0) == 300

    labelled = picture.labelled_traces().size
    expect picture.has_readable_labels()
    expect labelled >= 60 and labelled + picture.said_unlabelled() == 300
    expect leader.get("{spring}/section?{past_the_quarry}").int_at("beds.size") == 300
  })
}

test "a section can be projected along strike, and in no other way" with scenarios {
  with_season((leader, spring) => {
    for route in ["section", "section.svg"] {
      path = "{spring}/{route}?{past_the_quarry}"
      expect leader.get("{path}&project=strike").status() == 200
      for project in ["dip", "", "square", "Strike", "0", "null", "strike&project=dip"] {
        expect leader.get("{path}&project={project}").status() == 400
      }
    }
  })
}
