import ./compass { Azimuth, Bearing }
import ./dips { Dip }
import ./grid { Line }
import ./state { Measurement, Name, Reading, State }

// Draws a line that runs 800 m east, with one bed 200 m along it and 50 m to its north. That fills
// the picture at a pixel to the metre.
fn picture_of(outcrop: Name, strike: Azimuth, dip: Dip) -> Text {
  place = Point { easting: 200, northing: 50 }
  reading = Reading { outcrop, place, strike: Bearing(strike), dip, notes: "" }
  var notebook = State {}
  notebook.measurements.insert(("spring", "1"), Measurement {
    author_id: "",
    author_email: "",
    recorded_at: Moment.epoch(),
    reading,
  })

  line = Line { start: Point { easting: 0, northing: 0 }, end: Point { easting: 800, northing: 0 } }
  draw(section.cut(notebook, "spring", line, 100)).text()
}

test "a bed is drawn in its place, and slopes the way that it dips" {
  toward_end = picture_of("Quarry", 45, 45)
  expect toward_end.contains(`translate(280.0 140.0)`) and toward_end.contains(`rotate(45.0)`)
  expect toward_end.contains(`translate(280.0 400)`) and toward_end.contains(`rotate(35.3)`)

  toward_start = picture_of("Quarry", 225, 45)
  expect toward_start.contains(`rotate(225.0)`) and toward_start.contains(`rotate(144.7)`)
}

test "an outcrop's name can't add markup or spoil the picture" {
  expect picture_of("<b>\u{1}&", 0, 10).contains(">&lt;b&gt; &amp;<")
  expect picture_of("é".repeat(21), 0, 10).contains(">{"é".repeat(20)}…<")
}
