// An outcrop: a season's measurements that share a name and are close together.
import unicode
import ./chains
import ./grid { Point }
import ./planes { Mean, Plane }
import ./state { Measurement, State }

// One of an outcrop's measurements. This leaves out its notes, since a full notebook's wouldn't fit
// in one request's memory.
pub data Member { id: Text, name: Text, place: Point, plane: Plane, recorded_by: Text }

// The members are oldest first. A disputed outcrop has no mean.
pub data Outcrop { members: List<Member>, place: Point, mean: Mean? } where not members.is_empty()

fn Outcrop.new(take members: List<Member>) -> Outcrop {
  place = Point {
    easting: average(members.map(member => member.place.easting)),
    northing: average(members.map(member => member.place.northing)),
  }

  mean = planes.mean_of(members.map(member => member.plane))
  Outcrop { members, place, mean }
}

pub fn Outcrop.name(self) -> Str { @members[0].name }

pub data Stray { member: Member, is_reversed: Bool }

// Returns the members that the mean leaves out, oldest first.
pub fn Outcrop.strays(self) -> List<Stray> {
  Mean { central, .. } = @mean else return []
  @members.filter(member => not member.plane.agrees_with(central)).map(member => {
    Stray { member, is_reversed: member.plane.reversed().agrees_with(central) }
  })
}

// Halves round up.
fn average(numbers: [Int]) -> Int {
  (2 * numbers.sum() + numbers.size).floor_div(2 * numbers.size)
}

// Returns the season's outcrops, in the order of their oldest measurements.
pub fn find_all(state: State, season: Str) -> List<Outcrop> {
  by_name = members_of(state, season).group_by(member => unicode.name_key(member.name))
  var outcrops = by_name.values().flat_map(namesakes => split_by_place(namesakes))
  outcrops.sort_by(outcrop => outcrop.members[0].id[..])
  outcrops
}

// Ids sort by age, so these are oldest first.
fn members_of(state: State, season: Str) -> List<Member> {
  var members = List<Member>()
  for row in state.measurements.all().under(season) {
    Measurement { reading, author_email, .. } = row.value()
    members.push(Member {
      id: row.key().1,
      name: reading.outcrop,
      place: reading.place,
      plane: Plane { strike: reading.strike.azimuth, dip: reading.dip },
      recorded_by: author_email,
    })
  }

  members
}

fn split_by_place(namesakes: [Member]) -> List<Outcrop> {
  firsts = chains.first_links(namesakes.map(member => member.place))
  namesakes
    .group_by(member => firsts.get(member.place) else panic("every place has a first link"))
    .values()
    .map(members => Outcrop(members))
}
