import server/scenarios
import ./course { attach_photo, measure, rows_in, start_season, student, with_season }
import ./samples
import ./state { Name, Reading }

test "the leader's sheet has each of the season's measurements, in both notations" with scenarios {
  with_season((leader, spring) => {
    ann = student(leader, spring, "ann")
    quarry = ann.post(
      "{spring}/measurements",
      `{"outcrop":"Rhôs, \"top\"","easting":-5,"northing":7,"strike":"N30W","dip":45,"notes":"a\nb"}`,
    )
    id = quarry.text_at("id")
    _ = attach_photo(ann, "{spring}/measurements/{id}", "face")
    _ = measure(leader, spring, "Crag")
    _ = measure(leader, start_season(leader, "Autumn"), "Another season's")

    reply = leader.get("{spring}/notebook.csv")
    expect reply.header("content-type") == sheets.content_type
    expect reply.header("content-disposition").starts_with(`attachment; filename="notebook.csv"`)
    expect reply.header("content-security-policy").starts_with("sandbox")
    expect reply.body.starts_with("\u{feff}outcrop,")
    rows = rows_in(reply)
    expect rows.size == 3 and rows[2][0] == "Crag"
    expect rows[0].join(" ")
      == "outcrop easting northing strike_azimuth strike_quadrant dip "
        + "dip_direction_azimuth dip_direction_quadrant notes photos recorded_by recorded_at id"
    expect rows[1].join("|")
      == "Rhôs, \"top\"|-5|7|330|N30W|45|60|N60E|a\nb|1|ann@example.com|"
        + "{quarry.text_at("recorded_at")}|{id}"

    expect ann.get("{spring}/notebook.csv").status() == 403
    expect leader.get("/seasons/unknown/notebook.csv").status() == 404
  })
}

// Returns the outcrop's name and the notes, as the sheet has them when both are this text.
pub fn exported(text: Name) -> (Text, Text) {
  measurement = samples.measurement_of(Reading { ..samples.reading_named(text), notes: text })
  [row] = csv.rows(measurement_row("id", measurement), ',') else panic("it's one row")
  (row[Int(Column.outcrop)], row[Int(Column.notes)])
}
