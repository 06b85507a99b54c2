// Works out where things go in a section's drawing, and what each bed's label says.
import unicode
import ./labels { Column }
import ./pixels { Pixels, picture_width, pixels }
import ./section { Bed, Section }

// In pixels.
pub const width = F64(picture_width)
const plain_height = 620.0
const by_outcrop_height = 700.0  // with room for the longer labels, and a key
const key_height = 24.0
const margin = 80.0
pub const map_y = 190.0     // where the line is on the map
const map_reach = 110.0     // how far the map extends on each side of the line
pub const ground_y = 400.0  // where the line is in the section
pub const name_drop = 52.0  // how far below that line a bed's name begins

const max_name_chars = 20

// There's a trace for each of the section's beds, in the same order.
pub data Layout { scale: Scale, traces: List<Trace>, height: F64 }

// Where a bed is drawn in the section. A crowded one may have no label.
pub data Trace { x: Pixels, label: Label? = none }

// A bed's name and its apparent dip, which run up the picture with their middles at `x`.
pub data Label { x: Pixels, name: Text }

pub fn Layout.new(section: Section) -> Layout {
  scale = Scale(section)
  var traces = section.beds.map(bed => Trace { x: scale.x(bed.along()) })
  columns: List<Column> = traces.map(trace => trace.x.units)
  for labels.Slot { bed, column } in labels.place(columns) {
    traces[bed].label = Label { x: Pixels.units(column), name: label_name(section.beds[bed]) }
  }

  height = picture_height(traces, section.is_by_outcrop)
  Layout { scale, traces, height }
}

// The map and the section share one scale, so that a bed is directly below where it meets the line.
pub data Scale { pixels_per_metre: F64, start_x: F64 }

fn Scale.new(section: Section) -> Scale {
  var first = 0.0, last = section.line.length(), farthest = 0.0
  for bed in section.beds {
    first = min(first, bed.position.along)
    last = max(last, bed.position.along)
    farthest = max(farthest, bed.position.offset.abs())
  }

  metres_per_pixel = max((last - first) / (width - 2.0 * margin), farthest / map_reach)
  Scale {
    pixels_per_metre: 1.0 / metres_per_pixel,
    start_x: width / 2.0 - (first + last) / 2.0 / metres_per_pixel,
  }
}

pub fn Scale.x(self, along: F64) -> Pixels { pixels(@start_x + along * @pixels_per_metre) }
pub fn Scale.y(self, offset: F64) -> Pixels { pixels(map_y + offset * @pixels_per_metre) }

// A name hangs below the line, so a long one makes the picture taller.
fn picture_height(traces: [Trace], has_key: Bool) -> F64 {
  longest = traces.filter_map(trace => most_pixels(try trace.label?.name)).max() else 0
  names_end = ground_y + name_drop + F64(longest)
  if has_key {
    max(by_outcrop_height, names_end + key_height)
  } else {
    max(plain_height, names_end)
  }
}

// The viewer chooses the font, so this allows for a wide one.
fn most_pixels(text: Str) -> Int {
  text.char_list().sum(letter => match letter {
    'm' | 'w' => 13
    'a'..='z' | '0'..='9' | ' ' | '(' | ')' => 8
    else => if unicode.char_width(letter) == 2 { 16 } else { 13 }
  })
}

fn label_name(bed: Bed) -> Text {
  name = short_name(bed.outcrop)
  match bed.source {
    :reading(_) => name
    :mean(readings, _) => "{name} ({readings})"
    :disputed(_) => "{name} (?)"
  }
}

// XML has no way to write most control characters, and one of them would spoil the whole picture.
fn short_name(outcrop: Str) -> Text {
  var name = ""
  for letter in outcrop.char_list().first_items(max_name_chars) {
    is_unwritable = Int(letter) < 0x20 or Int(letter) is 0xfffe | 0xffff
    name.push_char(if is_unwritable { ' ' } else { letter })
  }

  if outcrop.char_count() > max_name_chars { name + "…" } else { name }
}
