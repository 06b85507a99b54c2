import random
import ./grid { Coordinate }

fn at(easting: Coordinate, northing: Coordinate) -> Point { Point { easting, northing } }

fn are_linked(from: Point, to: Point) -> Bool { first_links([from, to]).get(to) == some(from) }

test "two places are linked up to exactly 50 m apart, wherever they are" {
  for corner in [-100, -51, -50, -1, 0, 24, 49, 99_999_900] {
    for east in -52..=52 {
      for north in -52..=52 {
        expect are_linked(at(corner, -corner), at(corner + east, north - corner))
          == (F64(east).hypot(F64(north)) < 50.001)
      }
    }
  }
}

expect not are_linked(at(-100_000_000, -100_000_000), at(100_000_000, 100_000_000))

// The model lets every place take the lowest number within a step of it, until nothing changes.
fn check_against_model(places: [Point]) {
  var numbers = List.filled_by(places.size, i => i)
  loop {
    before = numbers
    for i, from in places {
      for j, to in places {
        gap = F64(to.easting - from.easting).hypot(F64(to.northing - from.northing))
        if gap < 50.001 { numbers[i] = min(numbers[i], numbers[j]) }
      }
    }

    if numbers == before { break }
  }

  firsts = first_links(places)
  for i, place in places { expect firsts.get(place) == some(places[numbers[i]]) }
}

// These are small, so that some places are linked and some aren't.
type Nearby = Int where -120 <= it <= 120

test "any places are linked as in a plain model" (places: List<(Nearby, Nearby)>) {
  check_against_model(places.map(((east, north)) => at(east, north)))
}

test "long and winding chains are linked as in the model" (seed: u64) {
  var rng = random.new(seed)
  check_against_model(List.filled_by(80, _ => at(rng.below(400) - 200, rng.below(400) - 200)))
}
