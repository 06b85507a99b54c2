import ./compass { Azimuth, Bearing }
import ./dips { Dip }
import ./grid { Coordinate, Distance, Line }
import ./plot { Label, Mark, Spot, Stroke, number, read_plot }
import ./samples
import ./state { Name, Reading }

fn cut_beds(line: Line, within: Distance, readings: [Reading]) -> Section {
  section.cut(samples.notebook_of(readings), "spring", line, within)
}

fn draw_beds(line: Line, within: Distance, readings: [Reading]) -> Text {
  draw(cut_beds(line, within, readings)).text()
}

// Draws a line that runs 800 m east, with one bed 200 m along it and 50 m to its north. That fills
// the picture at a pixel to the metre.
fn picture_of(outcrop: Name, strike: Azimuth, dip: Dip) -> Text {
  place = Point { easting: 200, northing: 50 }
  reading = Reading { outcrop, place, strike: Bearing(strike), dip, notes: "" }
  line = Line { start: Point { easting: 0, northing: 0 }, end: Point { easting: 800, northing: 0 } }
  draw_beds(line, 100, [reading])
}

test "a bed is drawn in its place, and slopes the way that it dips" {
  toward_end = picture_of("Quarry", 45, 45)
  expect toward_end.contains(`translate(280.0 140.0)`) and toward_end.contains(`rotate(45.0)`)
  expect toward_end.contains(`translate(280.0 400)`) and toward_end.contains(`rotate(35.3)`)

  toward_start = picture_of("Quarry", 225, 45)
  expect toward_start.contains(`rotate(225.0)`) and toward_start.contains(`rotate(144.7)`)
}

fn bed(easting: Coordinate, northing: Coordinate, strike: Azimuth, dip: Dip) -> Reading {
  place = Point { easting, northing }
  Reading { outcrop: "Dips {dip}", place, strike: Bearing(strike), dip, notes: "" }
}

// Whatever way the line runs, some are on each side of it and some are past an end. No two have the
// same dip, so a symbol is known by its label.
const scattered: List<Reading> = [
  bed(300, 100, 30, 45),
  bed(-200, 250, 115, 20),
  bed(-150, -300, 200, 70),
  bed(100, -200, 340, 60),
  bed(0, 400, 75, 90),
  bed(50, 50, 10, 0),
]

// Angles are drawn to a tenth of a degree.
fn is_same_way(degrees: F64, other: F64) -> Bool {
  (degrees - other).to_radians().cos() >= 0.15.to_radians().cos()
}

fn labelled(marks: [Mark], text: Str) -> Mark {
  [mark] = marks.filter(mark => mark.labels[0].text == text) else panic("{text} isn't there once")
  mark
}

fn bearing(from: Point, to: Point) -> F64 {
  F64(to.easting - from.easting).atan2(F64(to.northing - from.northing)).to_degrees()
}

fn distance(from: Point, to: Point) -> F64 {
  F64(to.easting - from.easting).hypot(F64(to.northing - from.northing))
}

// This reads the map as a geologist would, and takes every bearing from its north arrow.
test "on a line in any direction, the north arrow and every symbol agree with the ground" {
  east = each(-500, -320, -90, 0, 150, 500)
  north = each(-500, -210, 0, 40, 380, 500)
  if (east, north) == (0, 0) { return }
  start = Point { easting: 20, northing: -30 }
  line = Line { start, end: Point { easting: 20 + east, northing: north - 30 } }
  picture = read_plot(draw_beds(line, 1_000, scattered))
  [on_map, in_section] = picture.lines else panic("the line is drawn twice")
  expect picture.marks.size == 1 + 2 * scattered.size
  expect picture.marks.all(mark => 0.0 < mark.at.x < 960.0 and 0.0 < mark.at.y < 620.0)
  expect (on_map.from.x, on_map.to.x) == (in_section.from.x, in_section.to.x)
  for (letter, x) in [("A", on_map.from.x), ("B", on_map.to.x)] {
    expect picture.labels.count(label => label.text == letter and label.at.x == x) == 2
  }

  arrow = labelled(picture.marks, "N")
  up = Stroke { from: arrow.at, to: arrow.strokes[0].from }.heading()
  expect is_same_way(Stroke { from: arrow.at, to: arrow.labels[0].at }.heading(), up)
  expect is_same_way(on_map.heading() - up, bearing(start, line.end))

  pixels_per_metre = on_map.length() / distance(start, line.end)
  for reading in scattered {
    symbol = labelled(picture.marks, "{reading.dip}")
    way = (up + bearing(start, reading.place)).to_radians()
    pixels = distance(start, reading.place) * pixels_per_metre
    place = Spot { x: on_map.from.x + pixels * way.sin(), y: on_map.from.y - pixels * way.cos() }
    expect Stroke { from: symbol.at, to: place }.length() < 1.0
    check_symbol(symbol, reading, up)

    trace = labelled(picture.marks, reading.outcrop)
    expect trace.at == Spot { x: symbol.at.x, y: in_section.from.y }
    check_trace(trace, reading, bearing(start, line.end))
  }
}

// The long stroke lies along strike. The tick and the label are on the side that the bed dips to,
// though a level or a vertical bed has a tick on both sides.
fn check_symbol(symbol: Mark, reading: Reading, up: F64) {
  [long, tick] = symbol.strokes else panic("a symbol has two strokes")
  strike = up + F64(reading.strike.azimuth)
  expect is_same_way(long.heading(), strike) or is_same_way(long.heading(), strike + 180.0)
  expect is_same_way(Stroke { from: symbol.at, to: tick.to }.heading(), strike + 90.0)
  expect (tick.from == symbol.at) == (0 < reading.dip < 90)

  // A label is placed by its baseline, which is 4 pixels below its middle.
  middle = Spot { ..symbol.labels[0].at, y: symbol.labels[0].at.y - 4.0 }
  expect (Stroke { from: symbol.at, to: middle }.heading() - strike - 90.0).to_radians().cos()
    > 0.999
}

// The trace goes down into the ground, and falls to the right as much as the bed does toward B.
fn check_trace(trace: Mark, reading: Reading, trend: F64) {
  [stroke] = trace.strokes else panic("a trace has one stroke")
  downhill = (trend - F64(reading.strike.azimuth + 90)).to_radians().cos()
  plunge = (F64(reading.dip).to_radians().tan() * downhill).atan().to_degrees()
  heading = if plunge >= 0.0 { 90.0 + plunge } else { 270.0 + plunge }
  expect is_same_way(stroke.heading(), if reading.dip == 0 { 90.0 } else { heading })
  expect (number(trace.labels[1].text.trim_suffix("°")) - plunge.abs()).abs() <= 0.15
}

test "on a line in any direction, a dashed line runs along strike from a symbol to above its trace" {
  east = each(-500, -320, -90, 0, 150, 500)
  north = each(-500, -210, 0, 40, 380, 500)
  if (east, north) == (0, 0) { return }
  line = Line {
    start: Point { easting: -east, northing: -north },
    end: Point { easting: east, northing: north },
  }

  square = read_plot(draw_beds(line, 1_000, scattered))
  picture = read_plot(draw(cut_beds(line, 1_000, scattered).along_strike()).text())
  [on_map, in_section] = picture.lines else panic("the line is drawn twice")
  expect picture.lines == square.lines and picture.marks.size == square.marks.size

  var carried = 0
  for reading in scattered {
    symbol = labelled(picture.marks, "{reading.dip}")
    expect symbol == labelled(square.marks, "{reading.dip}")
    trace = labelled(picture.marks, reading.outcrop)
    check_trace(trace, reading, bearing(line.start, line.end))
    tie = picture.dashed.first_where(dashed => dashed.from == symbol.at) else {
      expect reading.dip == 0 or line.crossing(reading.place, reading.strike.azimuth) is none
      unmoved = labelled(square.marks, reading.outcrop)
      expect trace.at == unmoved.at and trace.strokes == unmoved.strokes
      expect trace.labels.map(label => label.text) == unmoved.labels.map(label => label.text)
      continue
    }

    carried += 1
    expect tie.to.y == on_map.from.y and on_map.from.x <= tie.to.x <= on_map.to.x
    expect trace.at == Spot { x: tie.to.x, y: in_section.from.y }
    pixels_off_strike =
      tie.length() * (tie.heading() - symbol.strokes[0].heading()).to_radians().sin()
    expect pixels_off_strike.abs() < 0.5
  }

  expect picture.dashed.size == carried
}

test "a bed that's far past either end of the line is still in the picture" {
  line = Line { start: Point { easting: 0, northing: 0 }, end: Point { easting: 30, northing: 40 } }
  picture = read_plot(draw_beds(line, 1_000, [bed(-300, -400, 0, 10), bed(600, 800, 0, 20)]))
  expect labelled(picture.marks, "10").at.x == 80.0 and labelled(picture.marks, "20").at.x == 880.0
}

test "an outcrop's name can't add markup or spoil the picture" {
  expect picture_of("<b>\u{1}&", 0, 10).contains(">&lt;b&gt; &amp;<")
  expect picture_of("é".repeat(21), 0, 10).contains(">{"é".repeat(20)}…<")
}

// Beds that are measured at even steps from one place. A step is a thousandth of the line.
type Step = Int where 0 <= it <= 20
type CrowdSize = Int where 1 <= it <= 70
type Thousandths = Int where -50 <= it <= 1_050
data Crowd { from: Thousandths, step: Step, size: CrowdSize, strike: Azimuth, dip: Dip }
type Crowds = List<Crowd> where it.size <= 4

table Reach | metres: Int {
  usual     | 1_000
  long      | 7_777
  tiny      | 3  // so short that beds which show the same `along` can be drawn far apart
}

fn cut_crowds(crowds: Crowds, reach: Reach) -> Section {
  var readings = List<Reading>()
  for Crowd { from, step, size, strike, dip } in crowds {
    for i in 0..size {
      easting = (from + i * step) * reach.metres / 1_000
      reading = bed(easting, i % 2, (strike + i * step) % 360, dip)
      readings.push(Reading { ..reading, outcrop: "Bed {readings.size}" })
    }
  }

  end = Point { easting: reach.metres, northing: 0 }
  cut_beds(Line { start: Point { easting: 0, northing: 0 }, end }, 100_000, readings)
}

// A label is placed by its baseline, which is 4 pixels to the right of its middle.
fn middle_of(label: Label) -> F64 { label.at.x - 4.0 }

fn is_moved(trace: Mark) -> Bool { (middle_of(trace.labels[0]) - trace.at.x).abs() > 0.01 }

fn check_labels(cut: Section) {
  picture = read_plot(draw(cut).text())
  (ground, traces, shown) = (picture.lines[1], picture.traces(), picture.labelled_traces())
  expect traces.size == cut.beds.size and picture.marks.size == 1 + 2 * cut.beds.size
  expect shown.size >= min(traces.size, 60)
  expect shown.size + picture.said_unlabelled() == traces.size

  // A drawn place is rounded, and so are the line's ends, which this measures from.
  pixels_per_metre = ground.length() / cut.line.length()
  for i, Bed { outcrop, position, apparent_dip, .. } in cut.beds {
    along = cut.beds[i].along()
    rounding = 0.11 + 0.1 * along.abs() / cut.line.length()
    expect (traces[i].at.x - ground.from.x - along * pixels_per_metre).abs() < rounding
    symbol = picture.marks[1 + i]
    expect (symbol.at.x - ground.from.x - position.along * pixels_per_metre).abs() < rounding + 0.1
    expect traces[i].strokes.size == 1
    if traces[i].labels.is_empty() { continue }
    expect traces[i].labels.map(label => label.text) == [outcrop, "{apparent_dip.text()}°"]
    expect traces[i].labels[0].at.x == traces[i].labels[1].at.x
  }

  moved = shown.filter(trace => is_moved(trace))
  if plot.are_apart(traces.map(trace => trace.at.x).sorted_by(x => x)) {
    expect moved.is_empty() and shown.size == traces.size
  } else {
    expect picture.has_readable_labels()
  }

  expect picture.thin.size == moved.size
  for i, trace in moved {
    (pointer, name) = (picture.thin[i], trace.labels[0])
    expect pointer.from == trace.at and (pointer.to.x - middle_of(name)).abs() < 0.01
    expect 0.0 < name.at.y - pointer.to.y < 5.0
  }
}

test "however beds crowd, each is in its place, and their labels are apart and lead back to them" (
  crowds: Crowds,
  reach: Reach,
  is_along_strike: Bool,
) {
  set_time_limit(2m)
  square = cut_crowds(crowds, reach)
  check_labels(if is_along_strike { square.along_strike() } else { square })
}

fn crowd(from: Thousandths, step: Step, size: CrowdSize) -> Crowd {
  Crowd { from, step, size, strike: 30, dip: 45 }
}

test "a full row of labels is only moved if they'd be under 12 pixels apart" {
  // At 15 m, they're exactly 12 pixels apart.
  check_labels(cut_crowds([crowd(0, step: each(14, 15), size: each(59, 60, 61, 67))], :usual))
}

test "a bed that's well away from a crowd keeps its label where it is" {
  cut = cut_crowds([crowd(0, step: 0, size: each(2, 59, 70)), crowd(990, step: 0, size: 1)], :usual)
  check_labels(cut)
  lone = read_plot(draw(cut).text()).traces().last() else panic("there are beds")
  expect not lone.labels.is_empty() and not is_moved(lone)
}

test "the longest label ends inside the picture, and above the key" {
  // These are the letters' widths in a wide sans-serif font, in pixels.
  (letter, pixels) =
    each(("n", 7.7), ("H", 9.1), ("m", 11.7), ("W", 11.9), ("Ш", 12.9), ("🪨", 15.0))
  is_by_outcrop = each(false, true)
  line = Line { start: Point { easting: 0, northing: 0 }, end: Point { easting: 800, northing: 0 } }
  cut = cut_beds(line, 100, [Reading { ..bed(10, 0, 30, 45), outcrop: letter.repeat(21) }])
  picture = read_plot(draw(Section { ..cut, is_by_outcrop }).text())
  key = picture.labels.first_where(label => label.text.contains("brackets"))
  bottom = if key is some(found) { found.at.y - 12.0 } else { picture.size.y }
  expect picture.traces()[0].labels[0].at.y + 20.0 * pixels + 12.0 <= bottom
}
