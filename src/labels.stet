// Which beds in a drawing get a label, and where each goes. Lengths are in tenths of a pixel, as
// they're drawn, so that rounding can't bring two labels closer.
import ./pixels { picture_width }

// A label's middle stays this far from each side of the picture, so that its letters are inside.
const edge = 200
const first_column = edge
const last_column = picture_width * 10 - edge

// How far from the picture's left edge a bed is, or the middle of its label.
pub type Column = Int where first_column <= it <= last_column

const gap = 120
const least_labels = 60

// Where a bed's label goes. `bed` is a position in the list of beds.
pub data Slot { bed: Size, column: Column }

pub fn place(beds: [Column]) -> List<Slot> {
  // No two labels are under 12 pixels apart, and no bed has two.
  claim every j in 0..result.size {
    every i in 0..j {
      (result[j].column - result[i].column).abs() >= 120 and result[i].bed < result[j].bed
    }
  }

  claim every slot in result { slot.bed < beds.size }
  claim result.size >= min(beds.size, 60)

  // If none would be too close, they all stay at their beds. Otherwise they're in the beds' order.
  claim if are_apart(beds) {
    result.size == beds.size
      and every i, slot in result { slot.bed == i and slot.column == beds[i] }
  } else {
    every i in 1..result.size { result[i - 1].column < result[i].column }
  }

  if all_have_room(beds) {
    return List.filled_by(beds.size, bed => Slot { bed, column: beds[bed] })
  }

  chosen = choose(beds)
  columns = spread(chosen.map(bed => beds[bed]))
  List.filled_by(chosen.size, i => Slot { bed: chosen[i], column: columns[i] })
}

pub spec fn are_apart(beds: [Column]) -> Bool {
  every j in 0..beds.size {
    every i in 0..j { (beds[j] - beds[i]).abs() >= 120 }
  }
}

// Carried beds are in order of their rounded `along`, so their columns may not be in order.
fn all_have_room(beds: [Column]) -> Bool {
  claim result == are_apart(beds)

  for i, bed in beds {
    if beds[..i].any(earlier => (bed - earlier).abs() < gap) { return false }
  }

  true
}

// Returns the beds that get a label. Those that have room for one come first, so a lone bed never
// loses its label to a crowd. If they're too few, the rest are taken evenly from the crowded ones.
fn choose(beds: [Column]) -> List<Size> {
  claim result.size >= min(beds.size, 60)
  claim every bed in result { bed < beds.size }
  claim every j in 0..result.size {
    every i in 0..j { result[i] < result[j] }
  }

  has_room = room_from_left(beds)
  crowded = has_room.count(it => not it)
  wanted = (least_labels - (beds.size - crowded)).clamp(0, crowded)

  // Each crowded bed earns `wanted / crowded` of a label, and the one that completes a whole label
  // gets it. `share` is the part that's been earned and not yet given, in units of `1 / crowded`.
  var chosen = List<Size>(), share = 0
  for bed, is_clear in has_room {
    invariant 0 <= share < max(crowded, 1)
    invariant (chosen.size - has_room[..bed].count(it => it)) * crowded + share
      == has_room[..bed].count(it => not it) * wanted
    invariant chosen.size >= has_room[..bed].count(it => it)
    invariant every earlier in chosen { earlier < bed }
    invariant every j in 0..chosen.size {
      every i in 0..j { chosen[i] < chosen[j] }
    }

    if not is_clear {
      share += wanted
      if share < crowded { continue }
      share -= crowded
    }

    chosen.push(bed)
  }

  chosen
}

// Says of each bed whether it's a gap past the last one that had room.
fn room_from_left(beds: [Column]) -> List<Bool> {
  var has_room = List<Bool>(), free_from: Int = first_column
  for bed in beds {
    has_room.push(bed >= free_from)
    if bed >= free_from { free_from = bed + gap }
  }

  has_room
}

// Returns a column for each bed's label. Labels that would be too close form a row, which takes in
// any earlier label that it then reaches.
fn spread(beds: [Column]) -> List<Column> {
  claim result.size == beds.size
  claim are_spaced(result)

  var columns = List<Column>()
  for end in 1..=beds.size {
    invariant columns.size == end - 1 and are_spaced(columns)

    var start = row_start(beds[columns.size..end])
    while columns.last() is some(previous) and start < previous + gap {
      columns.pop()
      start = row_start(beds[columns.size..end])
    }

    for i in 0..end - columns.size {
      invariant every earlier in columns { earlier + gap <= start + i * gap }

      columns.push(start + i * gap)
    }
  }

  columns
}

spec fn are_spaced(columns: [Column]) -> Bool {
  every j in 0..columns.size {
    every i in 0..j { columns[i] + gap <= columns[j] }
  }
}

// A row of labels is centred on its beds, as nearly as the picture's edges allow.
fn row_start(beds: [Column]) -> Column {
  width = (beds.size - 1) * gap
  (beds.sum() / beds.size - width / 2).clamp(first_column, last_column - width)
}
