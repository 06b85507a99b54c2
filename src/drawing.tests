import server/scenarios { Reply }
import ./compass { Azimuth, Bearing }
import ./course {
  along_strike, measure, measure_hinge, measure_mill_quarry, measure_ridge_ford_and_barn,
  past_the_quarry, with_season,
}
import ./dips { Dip }
import ./grid { Coordinate, Distance, Line }
import ./plot { Mark, Spot, Stroke, number, read_plot }
import ./samples
import ./state { Name, Reading }

pub fn cut_beds(line: Line, within: Distance, readings: [Reading]) -> Section {
  section.cut(samples.notebook_of(readings), "spring", line, within)
}

fn draw_beds(line: Line, within: Distance, readings: [Reading]) -> Text {
  draw(cut_beds(line, within, readings)).text()
}

// Draws a line that runs 800 m east, with one bed 200 m along it and 50 m to its north. That fills
// the picture at a pixel to the metre.
fn picture_of(outcrop: Name, strike: Azimuth, dip: Dip) -> Text {
  place = Point { easting: 200, northing: 50 }
  reading = Reading { outcrop, place, strike: Bearing(strike), dip, notes: "" }
  line = Line { start: Point { easting: 0, northing: 0 }, end: Point { easting: 800, northing: 0 } }
  draw_beds(line, 100, [reading])
}

test "a bed is drawn in its place, and slopes the way that it dips" {
  toward_end = picture_of("Quarry", 45, 45)
  expect toward_end.contains(`translate(280.0 140.0)`) and toward_end.contains(`rotate(45.0)`)
  expect toward_end.contains(`translate(280.0 400)`) and toward_end.contains(`rotate(35.3)`)

  toward_start = picture_of("Quarry", 225, 45)
  expect toward_start.contains(`rotate(225.0)`) and toward_start.contains(`rotate(144.7)`)
}

pub fn bed(easting: Coordinate, northing: Coordinate, strike: Azimuth, dip: Dip) -> Reading {
  place = Point { easting, northing }
  Reading { outcrop: "Dips {dip}", place, strike: Bearing(strike), dip, notes: "" }
}

// Whatever way the line runs, some are on each side of it and some are past an end. No two have the
// same dip, so a symbol is known by its label.
const scattered: List<Reading> = [
  bed(300, 100, 30, 45),
  bed(-200, 250, 115, 20),
  bed(-150, -300, 200, 70),
  bed(100, -200, 340, 60),
  bed(0, 400, 75, 90),
  bed(50, 50, 10, 0),
]

// Angles are drawn to a tenth of a degree.
fn is_same_way(degrees: F64, other: F64) -> Bool {
  (degrees - other).to_radians().cos() >= 0.15.to_radians().cos()
}

fn labelled(marks: [Mark], text: Str) -> Mark {
  [mark] = marks.filter(mark => mark.labels[0].text == text) else panic("{text} isn't there once")
  mark
}

fn bearing(from: Point, to: Point) -> F64 {
  F64(to.easting - from.easting).atan2(F64(to.northing - from.northing)).to_degrees()
}

fn distance(from: Point, to: Point) -> F64 {
  F64(to.easting - from.easting).hypot(F64(to.northing - from.northing))
}

// This reads the map as a geologist would, and takes every bearing from its north arrow.
test "on a line in any direction, the north arrow and every symbol agree with the ground" {
  east = each(-500, -320, -90, 0, 150, 500)
  north = each(-500, -210, 0, 40, 380, 500)
  if (east, north) == (0, 0) { return }
  start = Point { easting: 20, northing: -30 }
  line = Line { start, end: Point { easting: 20 + east, northing: north - 30 } }
  picture = read_plot(draw_beds(line, 1_000, scattered))
  [on_map, in_section] = picture.lines else panic("the line is drawn twice")
  expect picture.marks.size == 1 + 2 * scattered.size
  expect picture.marks.all(mark => 0.0 < mark.at.x < 960.0 and 0.0 < mark.at.y < 620.0)
  expect (on_map.from.x, on_map.to.x) == (in_section.from.x, in_section.to.x)
  for (letter, x) in [("A", on_map.from.x), ("B", on_map.to.x)] {
    expect picture.labels.count(label => label.text == letter and label.at.x == x) == 2
  }

  arrow = labelled(picture.marks, "N")
  up = Stroke { from: arrow.at, to: arrow.strokes[0].from }.heading()
  expect is_same_way(Stroke { from: arrow.at, to: arrow.labels[0].at }.heading(), up)
  expect is_same_way(on_map.heading() - up, bearing(start, line.end))

  pixels_per_metre = on_map.length() / distance(start, line.end)
  for reading in scattered {
    symbol = labelled(picture.marks, "{reading.dip}")
    way = (up + bearing(start, reading.place)).to_radians()
    pixels = distance(start, reading.place) * pixels_per_metre
    place = Spot { x: on_map.from.x + pixels * way.sin(), y: on_map.from.y - pixels * way.cos() }
    expect Stroke { from: symbol.at, to: place }.length() < 1.0
    check_symbol(symbol, reading, up)

    trace = labelled(picture.marks, reading.outcrop)
    expect trace.at == Spot { x: symbol.at.x, y: in_section.from.y }
    check_trace(trace, reading, bearing(start, line.end))
  }
}

// The long stroke lies along strike. The tick and the label are on the side that the bed dips to,
// though a level or a vertical bed has a tick on both sides.
fn check_symbol(symbol: Mark, reading: Reading, up: F64) {
  [long, tick] = symbol.strokes else panic("a symbol has two strokes")
  strike = up + F64(reading.strike.azimuth)
  expect is_same_way(long.heading(), strike) or is_same_way(long.heading(), strike + 180.0)
  expect is_same_way(Stroke { from: symbol.at, to: tick.to }.heading(), strike + 90.0)
  expect (tick.from == symbol.at) == (0 < reading.dip < 90)

  // A label is placed by its baseline, which is 4 pixels below its middle.
  middle = Spot { ..symbol.labels[0].at, y: symbol.labels[0].at.y - 4.0 }
  expect (Stroke { from: symbol.at, to: middle }.heading() - strike - 90.0).to_radians().cos()
    > 0.999
}

// The trace goes down into the ground, and falls to the right as much as the bed does toward B.
fn check_trace(trace: Mark, reading: Reading, trend: F64) {
  [stroke] = trace.strokes else panic("a trace has one stroke")
  downhill = (trend - F64(reading.strike.azimuth + 90)).to_radians().cos()
  plunge = (F64(reading.dip).to_radians().tan() * downhill).atan().to_degrees()
  heading = if plunge >= 0.0 { 90.0 + plunge } else { 270.0 + plunge }
  expect is_same_way(stroke.heading(), if reading.dip == 0 { 90.0 } else { heading })
  expect (number(trace.labels[1].text.trim_suffix("°")) - plunge.abs()).abs() <= 0.15
}

test "on a line in any direction, a dashed line runs along strike from a symbol to above its trace" {
  east = each(-500, -320, -90, 0, 150, 500)
  north = each(-500, -210, 0, 40, 380, 500)
  if (east, north) == (0, 0) { return }
  line = Line {
    start: Point { easting: -east, northing: -north },
    end: Point { easting: east, northing: north },
  }

  square = read_plot(draw_beds(line, 1_000, scattered))
  picture = read_plot(draw(cut_beds(line, 1_000, scattered).along_strike()).text())
  [on_map, in_section] = picture.lines else panic("the line is drawn twice")
  expect picture.lines == square.lines and picture.marks.size == square.marks.size

  var carried = 0
  for reading in scattered {
    symbol = labelled(picture.marks, "{reading.dip}")
    expect symbol == labelled(square.marks, "{reading.dip}")
    trace = labelled(picture.marks, reading.outcrop)
    check_trace(trace, reading, bearing(line.start, line.end))
    tie = picture.dashed.first_where(dashed => dashed.from == symbol.at) else {
      expect reading.dip == 0 or line.crossing(reading.place, reading.strike.azimuth) is none
      unmoved = labelled(square.marks, reading.outcrop)
      expect trace.at == unmoved.at and trace.strokes == unmoved.strokes
      expect trace.labels.map(label => label.text) == unmoved.labels.map(label => label.text)
      continue
    }

    carried += 1
    expect tie.to.y == on_map.from.y and on_map.from.x <= tie.to.x <= on_map.to.x
    expect trace.at == Spot { x: tie.to.x, y: in_section.from.y }
    pixels_off_strike =
      tie.length() * (tie.heading() - symbol.strokes[0].heading()).to_radians().sin()
    expect pixels_off_strike.abs() < 0.5
  }

  expect picture.dashed.size == carried
}

test "a bed that's far past either end of the line is still in the picture" {
  line = Line { start: Point { easting: 0, northing: 0 }, end: Point { easting: 30, northing: 40 } }
  picture = read_plot(draw_beds(line, 1_000, [bed(-300, -400, 0, 10), bed(600, 800, 0, 20)]))
  expect labelled(picture.marks, "10").at.x == 80.0 and labelled(picture.marks, "20").at.x == 880.0
}

test "an outcrop's name can't add markup or spoil the picture" {
  expect picture_of("<b>\u{1}&", 0, 10).contains(">&lt;b&gt; &amp;<")
  expect picture_of("é".repeat(21), 0, 10).contains(">{"é".repeat(20)}…<")
}

// One line for each trace in a drawing, with its label, its apparent dip and the way that it
// points.
pub fn traces_in(picture: Reply) -> List<Text> {
  read_plot(picture.body).marks.filter(mark => mark.labels.size == 2).map(trace => {
    "{trace.labels[0].text}, {trace.labels[1].text}, {trace.strokes[0].heading().to_fixed(1)}"
  })
}

test "a drawing by outcrop says so, counts each mean's readings and marks disputed ones"
    with scenarios {
  with_season((leader, spring) => {
    _ = measure_mill_quarry(leader, leader, spring)
    path = "{spring}/section.svg?{past_the_quarry}"
    picture = leader.get("{path}&by=outcrop")
    expect read_plot(picture.body).labels.any(label => label.text.contains("outcrop means"))
    expect traces_in(picture) == ["Mill Quarry (3), 40.9°, 130.9"]
    expect traces_in(leader.get("{path}&by=outcrop&within=29")).is_empty()

    _ = measure_hinge(leader, spring)
    _ = measure(leader, spring, "<The long cutting by the road>", 412_900, 5_631_200, 0, 20)
    expect traces_in(leader.get("{path}&by=outcrop")) == [
      "Mill Quarry (3), 40.9°, 130.9",
      "Hinge (?), 40.9°, 130.9",
      "Hinge (?), 40.9°, -130.9",
      "<The long cutting by… (1), 20.0°, 110.0",
    ]

    plain = leader.get(path)
    expect not plain.contains("mean") and traces_in(plain).size == 8
    expect traces_in(plain).all(trace => not trace.contains("("))
  })
}

// A spot in a drawing past the quarry, as metres along the line and to its right. The line takes
// 800 pixels.
fn on_the_ground(spot: Spot) -> Text {
  "{((spot.x - 80.0) / 0.8).to_fixed(0)},{((spot.y - 190.0) / 0.8).to_fixed(0)}"
}

test "a drawing along strike says so, and ties each carried bed's symbol to its crossing"
    with scenarios {
  with_season((leader, spring) => {
    by = each("", "&by=outcrop")
    measure_ridge_ford_and_barn(leader, spring)
    _ = measure(leader, spring, "Flat", 412_700, 5_631_250, strike: 30, dip: 0)
    _ = measure(leader, spring, "Wall", 412_700, 5_631_250, strike: 30, dip: 90)
    picture = read_plot(leader.get("{spring}/section.svg?{along_strike}{by}").body)
    expect picture.labels.any(label => label.text.contains("projected along strike"))

    // The first mark is the north arrow.
    (symbols, traces) = (picture.marks[1..6], picture.marks[6..])
    expect symbols.map(symbol => on_the_ground(symbol.at))
      == ["490,-90", "560,-60", "420,80", "700,-50", "700,-50"]
    expect picture.dashed.map(tie => "{on_the_ground(tie.from)} to {on_the_ground(tie.to)}")
      == ["490,-90 to 490,0", "560,-60 to 500,0", "420,80 to 500,0", "700,-50 to 671,0"]
    expect traces.map(trace => trace.labels[0].text.trim_suffix(" (1)"))
      == ["Barn", "Ridge", "Ford", "Wall", "Flat"]
    expect traces.map(trace => trace.at.x)
      == picture.dashed.map(tie => tie.to.x) + [symbols[4].at.x]

    plain = leader.get("{spring}/section.svg?{past_the_quarry}{by}")
    expect read_plot(plain.body).dashed.is_empty() and not plain.contains("projected")
  })
}
