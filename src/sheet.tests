import json
import server/scenarios { Reply }
import ./course {
  at_the_quarry, attach_photo, measure, start_season, student, with_notes, with_season,
}
import ./samples
import ./state { Name, Reading }

fn rows_in(reply: Reply) -> List<List<Text>> { csv.rows(reply.body, ',') }

test "the leader's sheet has each of the season's measurements, in both notations" with scenarios {
  with_season((leader, spring) => {
    ann = student(leader, spring, "ann")
    quarry = ann.post(
      "{spring}/measurements",
      `{"outcrop":"Rhôs, \"top\"","easting":-5,"northing":7,"strike":"N30W","dip":45,"notes":"a\nb"}`,
    )
    id = quarry.text_at("id")
    _ = attach_photo(ann, "{spring}/measurements/{id}", "face")
    _ = measure(leader, spring, "Crag")
    _ = measure(leader, start_season(leader, "Autumn"), "Another season's")

    reply = leader.get("{spring}/notebook.csv")
    expect reply.header("content-type") == sheets.content_type
    expect reply.header("content-disposition").starts_with(`attachment; filename="notebook.csv"`)
    expect reply.header("content-security-policy").starts_with("sandbox")
    expect reply.body.starts_with("\u{feff}outcrop,")
    rows = rows_in(reply)
    expect rows.size == 3 and rows[2][0] == "Crag"
    expect rows[0].join(" ")
      == "outcrop easting northing strike_azimuth strike_quadrant dip "
        + "dip_direction_azimuth dip_direction_quadrant notes photos recorded_by recorded_at id"
    expect rows[1].join("|")
      == "Rhôs, \"top\"|-5|7|330|N30W|45|60|N60E|a\nb|1|ann@example.com|"
        + "{quarry.text_at("recorded_at")}|{id}"

    expect ann.get("{spring}/notebook.csv").status() == 403
    expect leader.get("/seasons/unknown/notebook.csv").status() == 404
  })
}

test "the leader's sheet of outcrops has a row for each, with its mean if it has one"
    with scenarios {
  with_season((leader, spring) => {
    headings = "\u{feff}outcrop,easting,northing,measurements,strays,strike_azimuth,"
      + "strike_quadrant,dip,dip_direction_azimuth,dip_direction_quadrant\r\n"
    expect leader.get("{spring}/outcrops.csv").body == headings

    (ann, bo) = (student(leader, spring, "ann"), student(leader, spring, "bo"))
    course.correct_mill_quarry(bo, course.measure_mill_quarry(ann, bo, spring))
    quarry = "Mill Quarry,412500,5631230,5,1,30,N30E,45,120,S60E\r\n"
    expect leader.get("{spring}/outcrops.csv").body == headings + quarry

    _ = course.measure_hinge(ann, spring)
    _ = measure(bo, spring, "Crag", easting: -5, northing: -7, strike: 300, dip: 0)
    reply = leader.get("{spring}/outcrops.csv")
    expect reply.body.starts_with(headings + quarry)
    expect rows_in(reply)[2..].map(row => row.join("|"))
      == ["Hinge|412605|5631200|2|0|||||", "Crag|-5|-7|1|0|300|N60W|0|30|N30E"]
    expect reply.header("content-type") == sheets.content_type
    expect reply.header("content-disposition").starts_with(`attachment; filename="outcrops.csv"`)

    expect ann.get("{spring}/outcrops.csv").status() == 403
    expect leader.get("/seasons/unknown/outcrops.csv").status() == 404
  })
}

test "a spreadsheet won't run an outcrop's name, or turn it into a date" with scenarios {
  with_season((leader, spring) => {
    expect rows_in(leader.get("{spring}/notebook.csv")).size == 1

    for outcrop in ["=1+1", "3-4", "MAR12"] { _ = measure(leader, spring, outcrop) }
    rows = rows_in(leader.get("{spring}/notebook.csv"))
    expect rows[1][0] == "'=1+1" and rows[2][0] == "'3-4"
    expect rows[3][0] == "'MAR12"
    expect rows_in(leader.get("{spring}/outcrops.csv")).map(row => row[0])
      == rows.map(row => row[0])
  })
}

test "a formula's sign is marked inside a note too, and only in the sheets" with scenarios {
  with_season((leader, spring) => {
    typed: List<Text> = ["qtz,+cal,-py", "qtz, +cal, -py", "beds:\n- shale", "a;=b\t@c"]
    for notes in typed {
      body = with_notes(at_the_quarry("007"), json.quote(notes))
      id = leader.post("{spring}/measurements", body).text_at("id")
      expect leader.get("{spring}/measurements/{id}").text_at("notes") == notes
    }

    rows = rows_in(leader.get("{spring}/notebook.csv"))[1..]
    expect rows.all(row => row[0] == "'007")
    expect rows.map(row => row[8])
      == ["qtz,'+cal,'-py", "qtz, +cal, -py", "beds:\n'- shale", "a;'=b\t'@c"]
    expect rows_in(leader.get("{spring}/outcrops.csv"))[1..].map(row => row[0]) == ["'007"]
  })
}

// Returns the outcrop's name and the notes, as the sheet has them when both are this text.
fn exported(text: Name) -> (Text, Text) {
  measurement = samples.measurement_of(Reading { ..samples.reading_named(text), notes: text })
  [row] = csv.rows(measurement_row("id", measurement), ',') else panic("it's one row")
  (row[Int(Column.outcrop)], row[Int(Column.notes)])
}

fn is_marked(text: Text) -> Bool { exported(text) == ("'{text}", "'{text}") }

test "a name or a note that's a date in any usual form is marked" {
  months = "Jan January Feb February Mar March Apr April May Jun June Jul July Aug August "
    + "Sep Sept September Oct October Nov November Dec December 3 03"
  for month in months.words() {
    for gap in ["", " ", "-", "/", ". ", ", "] {
      if gap == "" and month[0].is_digit() { continue }
      for date in [
        "{month}{gap}12",
        "1{gap}{month}",
        "{month}{gap}2027",
        "7{gap}{month}{gap}27",
        "{month}{gap}7, 2027",
        "7{gap}{month} 9:30 pm",
      ] {
        expect is_marked(date) and is_marked(date.upper_ascii()) and is_marked(date.lower_ascii())
      }
    }
  }
}

test "a name or a note that's a time of day is marked" {
  expect is_marked(each("9:30", "2pm", "2 PM", "9:30 am", "12 A", "9:30 p"))
}

test "any other name or note is left as it is" {
  text: Text = each("12", "Stop 3", "12a", "A 12", "MA12", "May", "Marl 2", "May Hill 2", "Marô 2")
  expect exported(text) == (text, text)
}
