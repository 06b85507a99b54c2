// Compares the server's sections with a plain model, on generated beds and lines.
import server/scenarios { Reply, TestClient }
import ./compass { Azimuth }
import ./course { measure, with_season }
import ./dips { Dip }
import ./plot

// These are small, so that some beds are near a line and some aren't.
type Nearby = Int where -40 <= it <= 40
type Reach = Int where 0 <= it <= 40
data ModelBed { x: Nearby, y: Nearby, strike: Azimuth, dip: Dip }
data ModelLine { x: Nearby, y: Nearby, east: Nearby, north: Nearby, within: Reach }
type ModelBeds = List<ModelBed> where it.size <= 12
type ModelLines = List<ModelLine> where it.size <= 12

fn float_at(reply: Reply, path: Str) -> F64 {
  reply.json_at(path).to_float() else panic("{path} isn't a number")
}

fn is_to_a_tenth(shown: F64, exact: F64) -> Bool { (shown - exact).abs() <= 0.050001 }

// On a grid this small, a strike that's nearly parallel or nearly meets an end does so exactly.
fn model_crossing(bed: ModelBed, along: F64, offset: F64, heading: F64, length: F64) -> F64? {
  turn = F64(bed.strike).to_radians() - heading
  if bed.dip == 0 or turn.sin().abs() < 1e-9 { return none }
  crossing = along - offset / turn.tan()
  if -1e-8 <= crossing <= length + 1e-8 { crossing } else { none }
}

// The model uses angles where the code uses products, and tangents where it uses sines.
fn check_section(person: TestClient, season: Str, beds: [ModelBed], line: ModelLine) {
  ModelLine { x, y, east, north, within } = line
  path = "{season}/section?start={x},{y}&end={x + east},{y + north}&within={within}"
  (reply, carried) = (person.get(path), person.get("{path}&project=strike"))
  if (east, north) == (0, 0) {
    expect reply.status() == 400 and carried.status() == 400
    return
  }

  (heading, length) = (F64(east).atan2(F64(north)), F64(east).hypot(F64(north)))
  trend = float_at(reply, "trend")
  expect is_to_a_tenth(trend, (heading.to_degrees() + 360.0) % 360.0)
  expect is_to_a_tenth(float_at(reply, "length"), length) and reply.int_at("within") == within

  shown = List.filled_by(reply.int_at("beds.size"), i => reply.text_at("beds.{i}.outcrop"))
  expect List.filled_by(shown.size, i => float_at(reply, "beds.{i}.along")).is_sorted()
  landed = List.filled_by(carried.int_at("beds.size"), i => carried.text_at("beds.{i}.outcrop"))
  expect landed.sorted() == shown.sorted()
  expect List
    .filled_by(landed.size, i => {
      (float_at(carried, "beds.{i}.along"), plot.number(landed[i].trim_prefix("Bed ")))
    })
    .is_sorted()

  var near_count = 0
  for number, bed in beds {
    range = F64(bed.x - x).hypot(F64(bed.y - y))
    turn = F64(bed.x - x).atan2(F64(bed.y - y)) - heading
    (along, offset) = (range * turn.cos(), range * turn.sin())

    // On a grid this small, a bed that isn't right on the boundary is much further from it than
    // this.
    if (along - along.clamp(0.0, length)).hypot(offset) > F64(within) + 1e-9 { continue }
    near_count += 1
    at = "beds.{shown.find("Bed {number}") else panic("bed {number} is missing")}"
    expect (reply.int_at("{at}.strike.azimuth"), reply.int_at("{at}.dip")) == (bed.strike, bed.dip)
    expect is_to_a_tenth(float_at(reply, "{at}.along"), along)
    expect is_to_a_tenth(float_at(reply, "{at}.offset"), offset)

    downhill = (trend - F64(bed.strike + 90)).to_radians().cos()
    slope = if downhill.abs() < 1e-9 { 0.0 } else { F64(bed.dip).to_radians().tan() * downhill }
    apparent = float_at(reply, "{at}.apparent_dip")
    expect is_to_a_tenth(apparent, slope.atan().to_degrees().abs())
    lower_end = if slope > 0.0 { `"end"` } else { `"start"` }
    expect reply.json_at("{at}.dips_toward")
      == if apparent == 0.0 or apparent == 90.0 { "null" } else { lower_end }

    to = "beds.{landed.find("Bed {number}") else panic("bed {number} is missing")}"
    crossing = model_crossing(bed, along, offset, heading, length)
    expect is_to_a_tenth(float_at(carried, "{to}.along"), crossing else along)
    expect carried.text_at("{to}.moved") == if crossing is none { "square" } else { "strike" }
    for field in ["measurement_id", "offset", "strike", "dip", "apparent_dip", "dips_toward"] {
      expect carried.json_at("{to}.{field}") == reply.json_at("{at}.{field}")
    }
  }

  expect shown.size == near_count
}

fn check_sections(beds: [ModelBed], lines: [ModelLine]) {
  with_season((leader, spring) => {
    for number, bed in beds {
      _ = measure(leader, spring, "Bed {number}", bed.x, bed.y, bed.strike, bed.dip)
    }

    for line in lines { check_section(leader, spring, beds, line) }
  })
}

test "any section agrees with a plain model" (beds: ModelBeds, lines: ModelLines) with scenarios {
  set_time_limit(2m)
  check_sections(beds, lines)
}

test "a fan of sections through scattered beds agrees with the model" with scenarios {
  beds = List.filled_by(40, i => {
    ModelBed { x: i * 29 % 81 - 40, y: i * 47 % 81 - 40, strike: i * 101 % 360, dip: i * 30 % 91 }
  })

  var lines = List<ModelLine>()
  for east in [-30, -7, 0, 12, 30] {
    for north in [-30, -16, 0, 9, 30] {
      lines.push(ModelLine { x: 3, y: -5, east, north, within: 15 })
    }
  }

  check_sections(beds, lines)
}

test "strikes that run along a line or through its ends agree with the model" with scenarios {
  (east, north) = each((20, 0), (0, -20), (-20, 20), (20, 20), (20, -10))
  beds = List.filled_by(200, i => {
    ModelBed { x: i % 5 * 10 - 20, y: i / 5 % 5 * 10 - 20, strike: i / 25 * 45, dip: 30 }
  })

  check_sections(beds, [ModelLine { x: 0, y: 0, east, north, within: 15 }])
}
