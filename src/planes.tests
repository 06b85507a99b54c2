import random
import ./plane_model

// Reads planes written as in "30/45 210/45".
fn planes_in(text: Str) -> List<Plane> {
  text.words().map(word => {
    [strike, dip] = word.split('/').filter_map(part => part.to_int()) else panic("not a plane")
    Plane { strike, dip }
  })
}

// Returns the mean and how many readings it counts, which have to be the same in reverse order.
fn mean_text(readings: Str) -> Text {
  expect mean_of(planes_in(readings).reversed()) == mean_of(planes_in(readings))
  mean = mean_of(planes_in(readings)) else return "disputed"
  "{mean.plane.strike}/{mean.plane.dip} of {mean.readings}"
}

test mean_text {
  "355/40 5/40"                     => "0/40 of 2"
  "359/40 0/40"                     => "0/40 of 2"
  "30/44 30/45"                     => "30/45 of 2"
  "30/30 30/45"                     => "30/38 of 2"
  "30/88 210/88"                    => "30/90 of 2"
  "30/88 210/86"                    => "210/89 of 2"
  "10/3 190/3"                      => "10/0 of 2"
  "210/90"                          => "210/90 of 1"
  "77/0"                            => "77/0 of 1"
  "30/30 30/45 30/60"               => "30/45 of 3"
  "28/44 30/45 32/46 210/45 100/45" => "30/45 of 3"
  "30/45 210/45"                    => "disputed"
  "30/30 30/46"                     => "disputed"
  "30/45 30/45 100/45 200/45"       => "disputed"
  "30/45 100/45 100/45"             => "100/45 of 2"
  "30/10 30/20 30/30 30/40"         => "30/20 of 3"
  "30/10 30/20 29/30 30/40"         => "30/30 of 3"
  "210/90 30/90"                    => "30/90 of 2"
  "30/90 210/89"                    => "30/90 of 2"
  "2/90 174/90"                     => "358/90 of 2"
  "77/0 10/0"                       => "10/0 of 2"
  "0/0 90/1"                        => "90/1 of 2"
  ""                                => "disputed"
}

// The angle only depends on the dips and the turn between the strikes, so these are all the angles
// that there are. None is so near the limit that the floats' error could decide it.
test "two planes agree just when the model's angle rounds to at most 15" {
  for dip in 0..=90 {
    for other_dip in dip..=90 {
      for turn in 0..=180 {
        (strike, other_strike) = (dip * 4 % 360, (dip * 4 + turn) % 360)
        angle = plane_model.angle_between((strike, dip), (other_strike, other_dip))
        expect (angle - 15.05).abs() > 1e-6
        expect Plane { strike, dip }.agrees_with(Plane { strike: other_strike, dip: other_dip })
          == (angle < 15.05)
      }
    }
  }
}

test "a reversed strike passes unnoticed just on a nearly level or vertical bed" {
  plane = Plane { strike: 30, dip: each(0..=90) }
  expect plane.reversed().agrees_with(plane) == (plane.dip <= 7 or plane.dip >= 83)
}

test "counting by ranges of strike gives what comparing each reading would, for any two dips" {
  for other_dip in 0..=90 {
    // Some strikes are missing and some repeat, so that a range in the wrong place is noticed.
    readings = List
      .filled_by(360, strike => List.filled(strike % 7, Plane { strike, dip: other_dip }))
      .flat_map(same => same)
    by_dip = readings.group_by(reading => reading.dip)
    for dip in 0..=90 {
      plane = Plane { strike: (dip * 91 + other_dip) % 360, dip }
      expect count_agreeing(by_dip, plane) == readings.count(other => other.agrees_with(plane))
    }
  }
}

test "a lone reading is its own mean, and a half always rounds up" {
  for strike in 0..360 {
    for dip in 0..=90 {
      plane = Plane { strike, dip }
      expect mean_of([plane]) == Mean { plane, central: plane, readings: 1 }
      if dip == 0 { continue }
      expect mean_of([plane, Plane { strike, dip: dip - 1 }])?.plane == plane
      expect mean_of([plane, Plane { strike: (strike + 359) % 360, dip }])?.plane == plane
    }
  }
}

// Most of each pole cancels, which leaves the floats' error at its largest.
test "a half rounds up in a full notebook" {
  strike = each(0, 77, 179, 301)
  plane = Plane { strike, dip: 7 }
  readings = List.filled(10_000, plane) + List.filled(10_000, Plane { ..plane.reversed(), dip: 6 })
  expect mean_of(readings)?.plane == Plane { strike, dip: 1 }
}

// Readings of one bed by a class, some of whom slip. A dip that passes level or vertical comes out
// on the other strike.
fn scatter(edit rng: random.Rng) -> List<Plane> {
  (strike, dip) = (rng.below(360), [0, 90, rng.below(91)][rng.below(3)])
  spread = 1 + rng.below(20)
  List.filled_by(1 + rng.below(12), _ => {
    slip = if rng.below(6) == 0 { 180 } else { 0 }
    (turned, tilted) = (strike + slip + rng.below(2 * spread), dip + rng.below(2 * spread) - spread)
    plane = Plane { strike: turned % 360, dip: 90 - (90 - tilted.abs()).abs() }
    if 0 <= tilted <= 90 { plane } else { plane.reversed() }
  })
}

test "any readings have the model's mean, in any order" (seed: u64) {
  var rng = random.new(seed)
  for _ in 0..50 {
    var readings = scatter(edit rng)
    attitudes = readings.map(plane => (Int(plane.strike), Int(plane.dip)))
    found = mean_of(readings)
    rng.shuffle(edit readings)
    expect mean_of(readings) == found

    central = plane_model.central_of(attitudes)
    expect found.map(mean => (Int(mean.central.strike), Int(mean.central.dip))) == central
    (some(mean), some(middle)) = (found, central) else continue
    expect (mean.plane.strike, mean.plane.dip) == plane_model.mean_around(middle, attitudes)
    expect mean.readings == attitudes.count(other => plane_model.agree(other, middle))

    // Whatever the rule, a mean mustn't be far from what was seen.
    expect plane_model.angle_between((mean.plane.strike, mean.plane.dip), middle) < 15.0
  }
}
