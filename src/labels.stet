// Which beds in a drawing get a label, and where each goes. Lengths are in tenths of a pixel, as
// they're drawn, so that rounding can't bring two labels closer.

// How far from the picture's left edge a bed is, or the middle of its label. A label in this range
// is inside the picture.
const first_column = 200
const last_column = 9_400
pub type Column = Int where first_column <= it <= last_column

const gap = 120
const least_labels = 60

// `bed` is a position in the list of beds.
pub data Label { bed: Size, column: Column }

pub fn place(beds: [Column]) -> List<Label> {
  if all_have_room(beds) {
    return List.filled_by(beds.size, bed => Label { bed, column: beds[bed] })
  }

  chosen = choose(beds)
  columns = spread(chosen.map(bed => beds[bed]))
  List.filled_by(chosen.size, i => Label { bed: chosen[i], column: columns[i] })
}

// Carried beds are in order of their rounded `along`, so their columns may not be in order.
fn all_have_room(beds: [Column]) -> Bool {
  for i, bed in beds {
    if beds[..i].any(earlier => (bed - earlier).abs() < gap) { return false }
  }

  true
}

// Returns the beds that get a label. Those that have room for one come first, so a lone bed never
// loses its label to a crowd. If they're too few, the rest are taken evenly from the crowded ones.
fn choose(beds: [Column]) -> List<Size> {
  has_room = room_from_left(beds)
  crowded = has_room.count(it => not it)
  wanted = (least_labels - (beds.size - crowded)).clamp(0, crowded)
  var chosen = List<Size>(), share = 0
  for bed, is_clear in has_room {
    if not is_clear {
      share += wanted
      if share < crowded { continue }
      share -= crowded
    }

    chosen.push(bed)
  }

  chosen
}

// Says of each bed whether it's a gap past the last one that had room.
fn room_from_left(beds: [Column]) -> List<Bool> {
  var has_room = List<Bool>(), free_from: Int = first_column
  for bed in beds {
    has_room.push(bed >= free_from)
    if bed >= free_from { free_from = bed + gap }
  }

  has_room
}

// Returns a column for each bed's label. Labels that would be too close form a row, which takes in
// any earlier label that it then reaches.
fn spread(beds: [Column]) -> List<Column> {
  var columns = List<Column>()
  for end in 1..=beds.size {
    var start = row_start(beds[columns.size..end])
    while columns.last() is some(previous) and start < previous + gap {
      columns.pop()
      start = row_start(beds[columns.size..end])
    }

    for i in 0..end - columns.size { columns.push(start + i * gap) }
  }

  columns
}

// A row of labels is centred on its beds, as nearly as the picture's edges allow.
fn row_start(beds: [Column]) -> Column {
  width = (beds.size - 1) * gap
  (beds.sum() / beds.size - width / 2).clamp(first_column, last_column - width)
}
