// These tests read the labels back from whole drawings.
import server/scenarios
import ./compass { Azimuth }
import ./course { along_strike, measure, measure_ridge_ford_and_barn, past_the_quarry, with_season }
import ./dips { Dip }
import ./drawing { bed, cut_beds, draw, traces_in }
import ./grid { Line, Point }
import ./plot { Mark, read_plot }
import ./section { Bed, Section }
import ./state { Reading }

test "beds that land together have labels side by side, and others keep theirs" with scenarios {
  with_season((leader, spring) => {
    measure_ridge_ford_and_barn(leader, spring)
    reply = leader.get("{spring}/section.svg?{along_strike}")
    carried = read_plot(reply.body)
    expect carried.traces().map(trace => (trace.at.x - 80.0) / 0.8) == [490.0, 500.0, 500.0]
    expect traces_in(reply) == ["Barn, 60.0°, 150.0", "Ridge, 22.2°, 112.2", "Ford, 22.2°, 112.2"]
    expect carried.has_readable_labels()

    square = read_plot(leader.get("{spring}/section.svg?{past_the_quarry}").body)
    expect square.traces().map(trace => (trace.at.x - 80.0) / 0.8) == [420.0, 490.0, 560.0]
    expect square.thin.is_empty()
    expect square.traces().all(trace => trace.labels.all(label => label.at.x == trace.at.x + 4.0))
  })
}

test "sixty beds at one end of the line all have labels" with scenarios {
  with_season((leader, spring) => {
    (easting, names) = (each(412_000, 413_000), List.filled_by(60, i => "Bed {i + 1}"))
    for name in names { _ = measure(leader, spring, name, easting, 5_631_200) }
    picture = read_plot(leader.get("{spring}/section.svg?{past_the_quarry}").body)
    expect picture.labelled_traces().map(trace => trace.labels[0].text) == names
    expect picture.has_readable_labels() and picture.said_unlabelled() == 0
  })
}

test "of 61 beds at one place, the second has no label" with scenarios {
  with_season((leader, spring) => {
    names = List.filled_by(61, i => "Bed {i + 1}")
    for name in names { _ = measure(leader, spring, name, 412_500, 5_631_230) }
    picture = read_plot(leader.get("{spring}/section.svg?{past_the_quarry}").body)
    expect picture.traces().map(trace => trace.at.x) == List.filled(61, 480.0)
    expect picture.labels.any(label => label.text == "1 bed has no label, for lack of room")

    shown = picture.labelled_traces().map(trace => trace.labels[0])
    expect shown.map(label => label.text) == names.filter(name => name != "Bed 2")
    expect shown.map(label => middle_of(label)) == List.filled_by(60, i => F64(126 + 12 * i))
  })
}

test "of 300 beds, all are drawn and at least sixty have labels" with scenarios {
  with_season((leader, spring) => {
    for i in 0..300 {
      _ = measure(leader, spring, "Bed {i}", 412_000 + 3 * i, 5_631_200)
    }

    picture = read_plot(leader.get("{spring}/section.svg?{past_the_quarry}").body)
    expect picture.traces().size == 300 and picture.marks.count(mark => mark.at.y == 190.0) == 300

    labelled = picture.labelled_traces().size
    expect picture.has_readable_labels()
    expect labelled >= 60 and labelled + picture.said_unlabelled() == 300
    expect leader.get("{spring}/section?{past_the_quarry}").int_at("beds.size") == 300
  })
}

// Beds that are measured at even steps from one place. A step is a thousandth of the line.
type Step = Int where 0 <= it <= 20
type CrowdSize = Int where 1 <= it <= 70
type Thousandths = Int where -50 <= it <= 1_050
data Crowd { from: Thousandths, step: Step, size: CrowdSize, strike: Azimuth, dip: Dip }
type Crowds = List<Crowd> where it.size <= 4

table Reach | metres: Int {
  usual     | 1_000
  long      | 7_777
  tiny      | 3  // so short that beds which show the same `along` can be drawn far apart
}

fn cut_crowds(crowds: Crowds, reach: Reach) -> Section {
  var readings = List<Reading>()
  for Crowd { from, step, size, strike, dip } in crowds {
    for i in 0..size {
      easting = (from + i * step) * reach.metres / 1_000
      reading = bed(easting, i % 2, (strike + i * step) % 360, dip)
      readings.push(Reading { ..reading, outcrop: "Bed {readings.size}" })
    }
  }

  end = Point { easting: reach.metres, northing: 0 }
  cut_beds(Line { start: Point { easting: 0, northing: 0 }, end }, 100_000, readings)
}

// A label is placed by its baseline, which is 4 pixels to the right of its middle.
fn middle_of(label: plot.Label) -> F64 { label.at.x - 4.0 }

fn is_moved(trace: Mark) -> Bool { (middle_of(trace.labels[0]) - trace.at.x).abs() > 0.01 }

fn check_labels(cut: Section) {
  picture = read_plot(draw(cut).text())
  (ground, traces, shown) = (picture.lines[1], picture.traces(), picture.labelled_traces())
  expect traces.size == cut.beds.size and picture.marks.size == 1 + 2 * cut.beds.size
  expect shown.size >= min(traces.size, 60)
  expect shown.size + picture.said_unlabelled() == traces.size

  // A drawn place is rounded, and so are the line's ends, which this measures from.
  pixels_per_metre = ground.length() / cut.line.length()
  for i, Bed { outcrop, position, apparent_dip, .. } in cut.beds {
    along = cut.beds[i].along()
    rounding = 0.11 + 0.1 * along.abs() / cut.line.length()
    expect (traces[i].at.x - ground.from.x - along * pixels_per_metre).abs() < rounding
    symbol = picture.marks[1 + i]
    expect (symbol.at.x - ground.from.x - position.along * pixels_per_metre).abs() < rounding + 0.1
    expect traces[i].strokes.size == 1
    if traces[i].labels.is_empty() { continue }
    expect traces[i].labels.map(label => label.text) == [outcrop, "{apparent_dip.text()}°"]
    expect traces[i].labels[0].at.x == traces[i].labels[1].at.x
  }

  moved = shown.filter(trace => is_moved(trace))
  if plot.are_apart(traces.map(trace => trace.at.x).sorted_by(x => x)) {
    expect moved.is_empty() and shown.size == traces.size
  } else {
    expect picture.has_readable_labels()
  }

  expect picture.thin.size == moved.size
  for i, trace in moved {
    (pointer, name) = (picture.thin[i], trace.labels[0])
    expect pointer.from == trace.at and (pointer.to.x - middle_of(name)).abs() < 0.01
    expect 0.0 < name.at.y - pointer.to.y < 5.0
  }
}

test "however beds crowd, each is in its place, and their labels are apart and lead back to them" (
  crowds: Crowds,
  reach: Reach,
  is_along_strike: Bool,
) {
  set_time_limit(2m)
  square = cut_crowds(crowds, reach)
  check_labels(if is_along_strike { square.along_strike() } else { square })
}

fn crowd(from: Thousandths, step: Step, size: CrowdSize) -> Crowd {
  Crowd { from, step, size, strike: 30, dip: 45 }
}

test "a full row of labels is only moved if they'd be under 12 pixels apart" {
  // At 15 m, they're exactly 12 pixels apart.
  check_labels(cut_crowds([crowd(0, step: each(14, 15), size: each(59, 60, 61, 67))], :usual))
}

test "a bed that's well away from a crowd keeps its label where it is" {
  cut = cut_crowds([crowd(0, step: 0, size: each(2, 59, 70)), crowd(990, step: 0, size: 1)], :usual)
  check_labels(cut)
  lone = read_plot(draw(cut).text()).traces().last() else panic("there are beds")
  expect not lone.labels.is_empty() and not is_moved(lone)
}

test "the longest label ends inside the picture, and above the key" {
  // These are the letters' widths in a wide sans-serif font, in pixels.
  (letter, pixels) =
    each(("n", 7.7), ("H", 9.1), ("m", 11.7), ("W", 11.9), ("Ш", 12.9), ("🪨", 15.0))
  is_by_outcrop = each(false, true)
  line = Line { start: Point { easting: 0, northing: 0 }, end: Point { easting: 800, northing: 0 } }
  cut = cut_beds(line, 100, [Reading { ..bed(10, 0, 30, 45), outcrop: letter.repeat(21) }])
  picture = read_plot(draw(Section { ..cut, is_by_outcrop }).text())
  key = picture.labels.first_where(label => label.text.contains("brackets"))
  bottom = if key is some(found) { found.at.y - 12.0 } else { picture.size.y }
  expect picture.traces()[0].labels[0].at.y + 20.0 * pixels + 12.0 <= bottom
}
