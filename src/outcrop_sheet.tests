import server/scenarios
import ./course { measure, rows_in, student, with_season }

test "the leader's sheet of outcrops has a row for each, with its mean if it has one"
    with scenarios {
  with_season((leader, spring) => {
    headings = "\u{feff}outcrop,easting,northing,measurements,strays,strike_azimuth,"
      + "strike_quadrant,dip,dip_direction_azimuth,dip_direction_quadrant\r\n"
    expect leader.get("{spring}/outcrops.csv").body == headings

    (ann, bo) = (student(leader, spring, "ann"), student(leader, spring, "bo"))
    course.correct_mill_quarry(bo, course.measure_mill_quarry(ann, bo, spring))
    quarry = "Mill Quarry,412500,5631230,5,1,30,N30E,45,120,S60E\r\n"
    expect leader.get("{spring}/outcrops.csv").body == headings + quarry

    _ = course.measure_hinge(ann, spring)
    _ = measure(bo, spring, "Crag", easting: -5, northing: -7, strike: 300, dip: 0)
    reply = leader.get("{spring}/outcrops.csv")
    expect reply.body.starts_with(headings + quarry)
    expect rows_in(reply)[2..].map(row => row.join("|"))
      == ["Hinge|412605|5631200|2|0|||||", "Crag|-5|-7|1|0|300|N60W|0|30|N30E"]
    expect reply.header("content-type") == sheets.content_type
    expect reply.header("content-disposition").starts_with(`attachment; filename="outcrops.csv"`)

    expect ann.get("{spring}/outcrops.csv").status() == 403
    expect leader.get("/seasons/unknown/outcrops.csv").status() == 404
  })
}
