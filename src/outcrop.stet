// An outcrop: a season's measurements that share a name and are close together.
import ./chains
import ./grid { Point }
import ./names
import ./planes { Mean, Plane }
import ./state { Measurement, State }

// One of an outcrop's measurements. This leaves out its notes, since a full notebook's wouldn't fit
// in one request's memory.
pub data Member { id: Text, name: Text, place: Point, plane: Plane, recorded_by: Text }

pub spec fn Member.is_as_measured(self, state: State, season: Str) -> Bool {
  row = state.measurements.row((season, @id)) else return false
  @name == row.reading.outcrop
    and @place == row.reading.place
    and @plane.strike == row.reading.strike.azimuth
    and @plane.dip == row.reading.dip
    and @recorded_by == row.author_email
}

pub spec fn count_id(members: [Member], id: Str) -> Int { members.count(member => member.id == id) }

// The members are oldest first. A disputed outcrop has no mean.
pub type Outcrop {
  pub readonly members: List<Member>,
  pub readonly place: Point,
  pub readonly mean: Mean?,
}
  claim not @members.is_empty()
  claim @mean == planes.mean_of(@members.map(member => member.plane))

fn Outcrop.new(take members: List<Member>) -> Outcrop {
  require not members.is_empty()

  claim identical(result.members, members)

  place = Point {
    easting: average(members.map(member => member.place.easting)),
    northing: average(members.map(member => member.place.northing)),
  }

  mean = planes.mean_of(members.map(member => member.plane))
  Outcrop { members, place, mean }
}

pub fn Outcrop.name(self) -> Str { @members[0].name }

pub data Stray { member: Member, is_reversed: Bool }

// Returns the members that the mean leaves out, oldest first.
pub fn Outcrop.strays(self) -> List<Stray> {
  claim if @mean is none { result.is_empty() }

  // A mean counts the members that agree with its central reading, and these are all the others.
  claim if @mean is some(mean) {
    mean.readings + result.size == @members.size
      and result.map(stray => stray.member)
        == @members.filter(member => not member.plane.agrees_with(mean.central))
  }

  Mean { central, .. } = @mean else return []
  @members.filter(member => not member.plane.agrees_with(central)).map(member => {
    Stray { member, is_reversed: member.plane.reversed().agrees_with(central) }
  })
}

// Halves round up.
fn average(numbers: [Int]) -> Int {
  (2 * numbers.sum() + numbers.size).floor_div(2 * numbers.size)
}

// Returns the season's outcrops, in the order of their oldest measurements.
pub fn find_all(state: State, season: Str) -> List<Outcrop> {
  claim every id: Text {
    result.sum(found => count_id(found.members, id))
      == if state.measurements.row((season, id)) is none { 0 } else { 1 }
  }

  claim every found in result {
    every member in found.members { member.is_as_measured(state, season) }
  }

  by_name = split(members_of(state, season), member => names.key(member.name))
  var outcrops = List<Outcrop>()
  for at, namesakes in by_name {
    invariant every found in outcrops {
      every member in found.members { member.is_as_measured(state, season) }
    }

    invariant every id: Text {
      outcrops.sum(found => count_id(found.members, id))
        == by_name[..at].sum(group => count_id(group, id))
    }

    outcrops += split_by_place(namesakes)
  }

  outcrops.sort_by(outcrop => outcrop.members[0].id[..])
  outcrops
}

// Ids sort by age, so these are oldest first.
fn members_of(state: State, season: Str) -> List<Member> {
  claim every id: Text {
    count_id(result, id) == if state.measurements.row((season, id)) is none { 0 } else { 1 }
  }

  claim every member in result { member.is_as_measured(state, season) }

  var members = List<Member>()
  for row in state.measurements.all().under(season) {
    invariant every member in members { member.is_as_measured(state, season) }
    invariant every id: Text {
      count_id(members, id)
        == if state.measurements.row((season, id)) is none or _rest.rows_left().has((season, id)) {
          0
        } else {
          1
        }
    }

    Measurement { reading, author_email, .. } = row.value()
    members.push(Member {
      id: row.key().1,
      name: reading.outcrop,
      place: reading.place,
      plane: Plane { strike: reading.strike.azimuth, dip: reading.dip },
      recorded_by: author_email,
    })
  }

  members
}

fn split_by_place(namesakes: [Member]) -> List<Outcrop> {
  claim every id: Text {
    result.sum(found => count_id(found.members, id)) == count_id(namesakes, id)
  }

  claim every found in result {
    every member in found.members { namesakes.has(member) }
  }

  firsts = chains.first_links(namesakes.map(member => member.place))
  groups =
    split(namesakes, member => firsts.get(member.place) else panic("every place has a first link"))
  groups.map(members => Outcrop(members))
}

// Returns the groups of members that share a key.
fn split<K: Key + Copy>(members: [Member], key: fn(Member) -> K) -> List<List<Member>> {
  claim every id: Text {
    result.sum(group => count_id(group, id)) == count_id(members, id)
  }

  claim every group in result {
    every member in group { members.has(member) }
  }

  groups = members.group_by(key)
  prove every id: Text {
    groups.entry_list().sum(entry => count_id(entry.value, id)) == count_id(members, id)
  } by {
    sum_by_groups(members, key, groups, member => if member.id == id { 1 } else { 0 })
  }

  groups.values()
}
