import server/scenarios { Reply }
import ./course {
  id_of, lines_at, log_in, measure, measure_hinge, measure_mill_quarry, past_the_quarry,
  start_season, student, with_season, with_server,
}

pub fn beds_in(reply: Reply) -> List<Text> {
  lines_at(reply, "beds", ["outcrop", "along", "offset", "apparent_dip", "dips_toward"])
}

test "a section gives the apparent dip of each nearby bed, in order along it" with scenarios {
  with_season((leader, spring) => {
    ann = student(leader, spring, "ann")
    _ = measure(ann, spring, "Oblique", easting: 700, northing: -100, strike: 225, dip: 45)
    _ = measure(ann, spring, "Across", easting: 200, northing: 30, strike: 0, dip: 40)
    _ = measure(leader, spring, "Along", easting: 1_050, northing: 0, strike: 270, dip: 90)
    _ = measure(ann, spring, "Far", easting: 500, northing: 101)
    _ = measure(leader, start_season(leader, "Autumn"), "Another season's", easting: 500)

    eastward = ann.get("{spring}/section?start=0,0&end=1000,0")
    expect eastward.json_at("trend") == "90.0" and eastward.json_at("length") == "1000.0"
    expect beds_in(eastward) == [
      `"Across" 200.0 -30.0 40.0 "end"`,
      `"Oblique" 700.0 100.0 35.3 "start"`,
      `"Along" 1050.0 0.0 0.0 null`,
    ]

    westward = ann.get("{spring}/section?start=1000,0&end=0,0&within=30")
    expect beds_in(westward) == [`"Across" 800.0 30.0 40.0 "start"`]
    expect ann.get("{spring}/section?start=0,0&end=1000,0&within=101").int_at("beds.size") == 4

    picture = ann.get("{spring}/section.svg?start=0,0&end=1000,0")
    expect picture.header("content-type") == "image/svg+xml"
    expect picture.contains("Oblique") and picture.contains("35.3°") and not picture.contains("Far")
  })
}

// A line of 2 km from a point, toward this azimuth as nearly as whole metres allow.
fn line_toward(easting: Int, northing: Int, azimuth: Int) -> Text {
  heading = F64(azimuth).to_radians()
  east = (2_000.0 * heading.sin()).round().to_int_clamped(-2_000, 2_000)
  north = (2_000.0 * heading.cos()).round().to_int_clamped(-2_000, 2_000)
  "start={easting},{northing}&end={easting + east},{northing + north}"
}

// The vertical bed would show 90 along its strike if the trend were out by a tenth of a degree.
test "for every strike, two points across it give the true dip, and two along it give zero"
    with scenarios {
  set_time_limit(2m)
  with_server(() => {
    leader = log_in("leader")
    for strike in 0..360 {
      season = start_season(leader, "{strike}")
      (easting, northing, dip) = (412_500, 5_631_230, 1 + strike % 89)
      for bed_dip in [dip, 90] {
        _ = measure(leader, season, "Quarry", easting, northing, strike, bed_dip)
      }

      for (turn, expected) in [
        (0, "0.0 null, 0.0 null"),
        (90, "{dip}.0 \"end\", 90.0 null"),
        (180, "0.0 null, 0.0 null"),
        (270, "{dip}.0 \"start\", 90.0 null"),
      ] {
        reply = leader.get("{season}/section?{line_toward(easting, northing, strike + turn)}")
        shown = [0, 1].map(i => {
          "{reply.json_at("beds.{i}.apparent_dip")} {reply.json_at("beds.{i}.dips_toward")}"
        })

        expect shown.join(", ") == expected
      }
    }
  })
}

test "a section needs two different points, in a notebook that's open to the caller"
    with scenarios {
  with_season((leader, spring) => {
    for query in [
      "start=5,5&end=5,5",
      "start=5,5",
      "start=5&end=6,6",
      "start=5,5,5&end=6,6",
      "start=51.5,-0.1&end=6,6",
      "start=0,100000001&end=6,6",
      "start=5,5&end=6,6&within=-1",
      "start=5,5&end=6,6&within=",
      "start=5,5&end=5,5&by=outcrop",
    ] {
      expect leader.get("{spring}/section?{query}").status() == 400
    }

    expect leader.get("{spring}/section?start=5,5&end=6,6").int_at("beds.size") == 0
    cy = student(leader, start_season(leader, "Autumn"), "cy")
    expect cy.get("{spring}/section?start=5,5&end=6,6").status() == 404
    expect cy.get("{spring}/section.svg?start=5,5&end=6,6").status() == 404
  })
}

test "a section by outcrop shows a mean as one bed, at its outcrop's place" with scenarios {
  with_season((leader, spring) => {
    (ann, bo) = (student(leader, spring, "ann"), student(leader, spring, "bo"))
    quarry = measure_mill_quarry(ann, bo, spring)
    path = "{spring}/section?{past_the_quarry}"
    bed = `"outcrop":"Mill Quarry","along":500.0,"offset":-30.0,`
    slope =
      `"strike":{"azimuth":30,"quadrant":"N30E"},"dip":45,"apparent_dip":40.9,"dips_toward":"end"`
    all_but_count = `[{"measurement_id":null,` + bed + slope
    expect ann.get("{path}&by=outcrop").json_at("beds")
      == all_but_count + `,"readings":3,"disputed":false}]`
    expect ann.get("{path}&by=outcrop&within=30").int_at("beds.size") == 1
    expect ann.get("{path}&by=outcrop&within=29").int_at("beds.size") == 0

    plain = ann.get(path)
    expect plain.int_at("beds.size") == 5 and ann.get("{path}&within=29").int_at("beds.size") == 2
    expect plain.json_at("beds.4")
      == "\{\"measurement_id\":\"{id_of(quarry[1])}\","
        + `"outcrop":" mill quarry","along":503.0,"offset":-32.0,`
        + slope
        + "}"

    course.correct_mill_quarry(bo, quarry)
    expect ann.get("{path}&by=outcrop").json_at("beds")
      == all_but_count + `,"readings":4,"disputed":false}]`
  })
}

test "a section by outcrop shows a disputed outcrop's near readings singly" with scenarios {
  with_season((leader, spring) => {
    hinge = measure_hinge(leader, spring)
    reply = leader.get("{spring}/section?{past_the_quarry}&by=outcrop")
    expect beds_in(reply) == [`"Hinge" 600.0 0.0 40.9 "end"`, `"Hinge" 610.0 0.0 40.9 "start"`]
    for i, measurement in hinge {
      expect reply.text_at("beds.{i}.measurement_id") == id_of(measurement)
      expect reply.int_at("beds.{i}.readings") == 1 and reply.json_at("beds.{i}.disputed") == "true"
    }

    // This takes the outcrop's place off the line. A mean comes between two beds that are as far
    // along.
    _ = measure(leader, spring, "Crag", 412_610, 5_631_201, strike: 0, dip: 20)
    _ = measure(leader, spring, "HINGE", 412_610, 5_631_202, strike: 90, dip: 45)
    _ = measure(leader, spring, "Hinge", 412_610, 5_631_240, strike: 270, dip: 45)
    expect beds_in(leader.get("{spring}/section?{past_the_quarry}&by=outcrop&within=2")) == [
      `"Hinge" 600.0 0.0 40.9 "end"`,
      `"Hinge" 610.0 0.0 40.9 "start"`,
      `"Crag" 610.0 -1.0 20.0 "end"`,
      `"HINGE" 610.0 -2.0 0.0 null`,
    ]
  })
}

test "a section can be by outcrop, and by nothing else" with scenarios {
  with_season((leader, spring) => {
    for route in ["section", "section.svg"] {
      path = "{spring}/{route}?{past_the_quarry}"
      expect leader.get("{path}&by=outcrop").status() == 200
      for by in ["author", "", "Outcrop", "outcrops", "0", "null", "outcrop&by=author"] {
        expect leader.get("{path}&by={by}").status() == 400
      }
    }
  })
}

test "an unknown option is ignored" with scenarios {
  with_season((leader, spring) => {
    _ = measure(leader, spring, "Mill Quarry", 412_500, 5_631_230)
    path = "{spring}/section?{past_the_quarry}"
    misspelt = leader.get("{path}&projet=strike")
    expect misspelt.status() == 200 and misspelt.body == leader.get(path).body
  })
}
