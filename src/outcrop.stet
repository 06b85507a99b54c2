// An outcrop: a season's measurements that share a name and are close together.
import unicode
import ./chains
import ./grid { Point }
import ./state { State }

// One of an outcrop's measurements. This leaves out its notes, since a full notebook's wouldn't fit
// in one request's memory.
pub data Member { id: Text, name: Text, place: Point }

// The members are oldest first.
pub data Outcrop { members: List<Member>, place: Point } where not members.is_empty()

fn Outcrop.new(take members: List<Member>) -> Outcrop {
  place = Point {
    easting: average(members.map(member => member.place.easting)),
    northing: average(members.map(member => member.place.northing)),
  }

  Outcrop { members, place }
}

pub fn Outcrop.name(self) -> Str { @members[0].name }

// Halves round up.
fn average(numbers: [Int]) -> Int {
  (2 * numbers.sum() + numbers.size).floor_div(2 * numbers.size)
}

// Returns the season's outcrops, in the order of their oldest measurements.
pub fn find_all(state: State, season: Str) -> List<Outcrop> {
  by_name = members_of(state, season).group_by(member => unicode.name_key(member.name))
  var outcrops = by_name.values().flat_map(namesakes => split_by_place(namesakes))
  outcrops.sort_by(outcrop => outcrop.members[0].id[..])
  outcrops
}

// Ids sort by age, so these are oldest first.
fn members_of(state: State, season: Str) -> List<Member> {
  var members = List<Member>()
  for row in state.measurements.all().under(season) {
    reading = row.value().reading
    members.push(Member { id: row.key().1, name: reading.outcrop, place: reading.place })
  }

  members
}

fn split_by_place(namesakes: [Member]) -> List<Outcrop> {
  firsts = chains.first_links(namesakes.map(member => member.place))
  namesakes
    .group_by(member => firsts.get(member.place) else panic("every place has a first link"))
    .values()
    .map(members => Outcrop(members))
}
