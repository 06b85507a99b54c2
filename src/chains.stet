// Finds which places on a map are linked by a chain of short steps.
import ./grid { Point }

const max_step = 50  // in metres

// A square of the map that's one step wide, so a step can only reach the eight around it.
type Cell = (Int, Int)

fn cell_of(place: Point) -> Cell {
  (place.easting.floor_div(max_step), place.northing.floor_div(max_step))
}

fn is_one_step(from: Point, to: Point) -> Bool {
  (east, north) = (to.easting - from.easting, to.northing - from.northing)
  east * east + north * north <= max_step * max_step
}

// Returns, for each place, the first of the places that it's linked to, which may be itself.
pub fn first_links(places: [Point]) -> Map<Point, Point> {
  var unreached = Set.of(places).keys().group_by(place => cell_of(place))
  var firsts = Map<Point, Point>()
  for first in places {
    if firsts.has(first) { continue }
    var frontier: List<Point> = [first]
    while frontier.pop() is some(place) {
      firsts[place] = first
      frontier += take_neighbours(edit unreached, place)
    }
  }

  firsts
}

// Removes and returns the places that are within one step of this one.
fn take_neighbours(edit cells: Map<Cell, List<Point>>, place: Point) -> List<Point> {
  (column, row) = cell_of(place)
  var neighbours = List<Point>()
  for east in -1..=1 {
    for north in -1..=1 {
      edit others = cells.get((column + east, row + north)) else continue
      neighbours += others.filter(other => is_one_step(place, other))
      others.retain(other => not is_one_step(place, other))
    }
  }

  neighbours
}
