fn quadrant_text(azimuth: Azimuth) -> Text { to_quadrant(azimuth).text() }

test quadrant_text {
  0   => "N0E"
  30  => "N30E"
  90  => "N90E"
  91  => "S89E"
  135 => "S45E"
  180 => "S0E"
  181 => "S1W"
  269 => "S89W"
  270 => "N90W"
  359 => "N1W"
}

fn azimuth_of(text: Str) -> Int? { Int((try parse_bearing(text)).azimuth) }

test azimuth_of {
  "N30E"      => 30
  "S30E"      => 150
  "S30W"      => 210
  "N30W"      => 330
  "N0W"       => 0
  "S90E"      => 90
  "S0W"       => 180
  "S90W"      => 270
  "n05e"      => 5
  " N 30° E " => 30
  "N 30 ° E"  => 30
  "030"       => 30
  "359°"      => 359
}

test "what isn't a bearing is refused" {
  text = each(
    "",
    "N",
    "NE",
    "N°E",
    "N30",
    "30E",
    "E30N",
    "N30S",
    "N91E",
    "N-5E",
    "N+5E",
    "N3 0E",
    "N30.5E",
    "360",
    "-1",
    "30.5",
    "30 .0",
    "30. 0",
    "30.0.0",
    "30°.0",
    "N.0E",
    "-0.0",
    "99999999999999999999",
    "°30°",
    "N30É",
  )
  expect parse_bearing(text) is none
}

test "every azimuth reads back from its text, in either notation" {
  for azimuth in 0..360 {
    bearing = Bearing(azimuth)
    expect azimuth_of(bearing.quadrant.text()) == azimuth
    expect azimuth_of("{azimuth}") == azimuth
  }
}

test "spaces between a bearing's parts, a degree sign and lower case don't change it" {
  gaps = ["", " ", "  "]
  (outer, before, after) = (each(gaps), each(gaps), each(gaps))
  sign = each("", "°", " °", "  °")
  for azimuth in 0..360 {
    Quadrant { from, angle, toward } = to_quadrant(azimuth)
    quadrant = "{Char(from.letter)}{before}{angle}{sign}{after}{Char(toward.letter)}"
    for text in [quadrant, quadrant.lower_ascii(), "{azimuth}{sign}"] {
      expect azimuth_of("{outer}{text}{outer}") == azimuth
    }
  }
}

// Each way to write this azimuth with `fraction` after its degrees.
fn spellings(azimuth: Azimuth, fraction: Str) -> List<Text> {
  Quadrant { from, angle, toward } = to_quadrant(azimuth)
  (pole, side) = (Char(from.letter), Char(toward.letter))
  [
    "{azimuth}{fraction}",
    " {azimuth.zero_pad(3)}{fraction} ° ",
    "{pole}{angle}{fraction}{side}",
    "{pole} {angle}{fraction}° {side}".lower_ascii(),
  ]
}

test "a point and any number of zeros don't change a bearing" {
  zeros = "0".repeat(each(1, 2, 3, 40))
  for azimuth in 0..360 {
    for text in spellings(azimuth, ".{zeros}") { expect azimuth_of(text) == azimuth }
  }
}

type Digit = Int where 0 <= it <= 9

test "a bearing with a fraction is read only if that's all zeros" (
  azimuth: Azimuth,
  digits: List<Digit>,
) {
  is_whole = not digits.is_empty() and digits.all(digit => digit == 0)
  for text in spellings(azimuth, ".{digits.map(digit => "{digit}").join("")}") {
    expect azimuth_of(text) == if is_whole { some(Int(azimuth)) } else { none }
  }
}

test "any text is read or refused without a panic" (text: Text) {
  _ = parse_bearing(text)
  _ = parse_bearing("N{text}E")
}

fn dips_toward(strike: Azimuth) -> Text { dip_direction(Bearing(strike)).quadrant.text() }

test dips_toward {
  0   => "N90E"
  30  => "S60E"
  210 => "N60W"
  270 => "N0E"
  359 => "N89E"
}
