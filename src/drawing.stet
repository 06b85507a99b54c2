// Draws a section as SVG. On top is a map, turned so that the line runs from left to right, with a
// strike and dip symbol for each bed. Below it is the section, with each bed at its apparent dip.
import markup
import unicode
import ./grid { Point }
import ./labels { Column }
import ./section { Bed, Section }

// In pixels.
const width = 960.0
const plain_height = 620.0
const by_outcrop_height = 700.0  // with room for the longer labels, and a key
const key_height = 24.0
const margin = 80.0
const map_y = 190.0      // where the line is on the map
const map_reach = 110.0  // how far the map extends on each side of the line
const ground_y = 400.0   // where the line is in the section
const name_drop = 52.0   // how far below that line a bed's name begins
const max_label_chars = 20

// The map and the section share one scale, so that a bed is directly below where it meets the line.
data Scale { pixels_per_metre: F64, start_x: F64 }

fn Scale.new(section: Section) -> Scale {
  var first = 0.0, last = section.line.length(), farthest = 0.0
  for bed in section.beds {
    first = min(first, bed.position.along)
    last = max(last, bed.position.along)
    farthest = max(farthest, bed.position.offset.abs())
  }

  metres_per_pixel = max((last - first) / (width - 2.0 * margin), farthest / map_reach)
  Scale {
    pixels_per_metre: 1.0 / metres_per_pixel,
    start_x: width / 2.0 - (first + last) / 2.0 / metres_per_pixel,
  }
}

fn Scale.x(self, along: F64) -> Text { (@start_x + along * @pixels_per_metre).to_fixed(1) }
fn Scale.y(self, offset: F64) -> Text { (map_y + offset * @pixels_per_metre).to_fixed(1) }

type Pixels = Decimal(1)

// This reads back what's drawn, so that it's rounded in just the same way.
fn Scale.column(self, bed: Bed) -> Column {
  (Pixels.read(@x(bed.along())) else panic("a bed's place is finite")).units
}

pub fn draw(section: Section) -> Html {
  (line, scale) = (section.line, Scale(section))
  (start_x, end_x) = (scale.x(0.0), scale.x(line.length()))
  north = 90.0 - F64(line.trend())  // clockwise from the top of the picture
  ties = section.beds.filter_map(bed => tie_to_crossing(bed, scale))
  symbols = section.beds.map(bed => map_symbol(bed, scale, north))
  columns = section.beds.map(bed => scale.column(bed))
  placed = labels.place(columns)
  shifts = Map.of(placed, it => (it.bed, Pixels.units(it.column - columns[it.bed])))
  pointers = placed.filter_map(it => pointer_to_label(columns[it.bed], it.column))
  traces = List.filled_by(columns.size, i => bed_trace(section.beds[i], scale, shifts.get(i)))
  height = picture_height(section, placed)
  subject = if section.is_by_outcrop { ", showing outcrop means" } else { "" }
  projection = if section.is_along_strike { ", projected along strike where possible" } else { "" }
  key: Html = if section.is_by_outcrop { key_to_labels(height) } else { "" }
  """
    <svg xmlns="http://www.w3.org/2000/svg" viewBox="0 0 {width} {height}" font-family="sans-serif" font-size="12">
    <rect width="{width}" height="{height}" fill="white"/>
    <text x="20" y="28" font-size="16">Section from A ({label(line.start)}) to B ({label(line.end)}){subject}</text>
    <text x="20" y="48">Trend {line.trend().text()}°, length {line.length().to_fixed(0)} m, beds within {section.within} m{projection}</text>
    <g transform="translate({width - 40.0} 45) rotate({north.to_fixed(1)})">
    <path d="M0 -16 l6 30 l-6 -6 l-6 6 z"/><text y="-20" text-anchor="middle">N</text></g>
    <text x="20" y="75" font-weight="bold">Map, with true dips</text>
    <text x="20" y="{ground_y - 45.0}" font-weight="bold">Section, with apparent dips</text>{note_on_labels(columns.size - placed.size)}
    {section_line(start_x, end_x, map_y)}
    {section_line(start_x, end_x, ground_y)}
    {ties}{symbols}
    {pointers}{traces}{key}
    </svg>
    """
}

// A name runs down the picture, so a long one makes it taller.
fn picture_height(section: Section, placed: [labels.Label]) -> F64 {
  longest = placed.map(it => most_pixels(bed_label(section.beds[it.bed]))).max() else 0
  names_end = ground_y + name_drop + F64(longest)
  if section.is_by_outcrop {
    max(by_outcrop_height, names_end + key_height)
  } else {
    max(plain_height, names_end)
  }
}

// The viewer chooses the font, so this allows for a wide one.
fn most_pixels(text: Str) -> Int {
  text.char_list().sum(letter => match letter {
    'm' | 'w' => 13
    'a'..='z' | '0'..='9' | ' ' | '(' | ')' => 8
    else => if unicode.char_width(letter) == 2 { 16 } else { 13 }
  })
}

fn key_to_labels(height: F64) -> Html {
  """
    <text x="20" y="{height - 12.0}" fill="#666">A number in brackets is how many readings a mean counts. A question mark is for one reading of a disputed outcrop.</text>
    """
}

fn note_on_labels(missing: Int) -> Html {
  if missing == 0 { return "" }
  subject = if missing == 1 { "1 bed has" } else { "{missing} beds have" }
  """
    <text x="{width - 20.0}" y="{ground_y - 45.0}" text-anchor="end" fill="#666">{subject} no label, for lack of room</text>
    """
}

fn label(point: Point) -> Text { "{point.easting}, {point.northing}" }

fn section_line(start_x: Str, end_x: Str, y: F64) -> Html {
  """
    <line x1="{start_x}" y1="{y}" x2="{end_x}" y2="{y}" stroke="#999"/>
    <g font-size="16" fill="#666"><text x="{start_x}" y="{y - 6.0}" text-anchor="end">A</text>
    <text x="{end_x}" y="{y - 6.0}">B</text></g>
    """
}

// The dashed line from a carried bed's symbol to where it lands.
fn tie_to_crossing(bed: Bed, scale: Scale) -> Html? {
  :crosses_at(crossing) = bed.carry else return none
  (from_x, from_y) = (scale.x(bed.position.along), scale.y(bed.position.offset))
  to_x = scale.x(crossing)
  tie: Html = """
    <line x1="{from_x}" y1="{from_y}" x2="{to_x}" y2="{map_y}" stroke="#666" stroke-width="0.75" stroke-dasharray="4 3"/>
    """
  tie
}

// Before it's turned, the strike points up, so the right-hand rule puts the dip's tick on the
// right.
fn map_symbol(bed: Bed, scale: Scale, north: F64) -> Html {
  shape = match bed.plane.dip {
    0 => "M0 -7 v14 M-7 0 h14 a7 7 0 0 0 -14 0 a7 7 0 0 0 14 0"
    90 => "M0 -14 v28 M-6 0 h12"
    else => "M0 -14 v28 M0 0 h7"
  }

  turn = north + F64(bed.plane.strike)
  (label_x, label_y) = (18.0 * turn.to_radians().cos(), 18.0 * turn.to_radians().sin() + 4.0)
  """
    <g transform="translate({scale.x(bed.position.along)} {scale.y(bed.position.offset)})">
    <path d="{shape}" transform="rotate({turn.to_fixed(1)})" fill="none" stroke="black" stroke-width="1.5"/>
    <text x="{label_x.to_fixed(1)}" y="{label_y.to_fixed(1)}" text-anchor="middle">{bed.plane.dip}</text></g>
    """
}

// The thin line from a bed to the top of its name, if that was moved aside.
fn pointer_to_label(bed: Column, moved_to: Column) -> Html? {
  if moved_to == bed { return none }
  (from_x, to_x) = (Pixels.units(bed).text(), Pixels.units(moved_to).text())
  pointer: Html = """
    <line x1="{from_x}" y1="{ground_y}" x2="{to_x}" y2="{ground_y + name_drop - 2.0}" stroke="#666" stroke-width="0.5"/>
    """
  pointer
}

// Before it's turned, the trace is level and points toward the section's end. A bed that has no
// label has no `label_shift`.
fn bed_trace(bed: Bed, scale: Scale, label_shift: Pixels?) -> Html {
  turn = if bed.dips_toward == :start { 180 - bed.apparent_dip } else { bed.apparent_dip }
  shape = if bed.apparent_dip == 0 { "M-22 0 h44" } else { "M0 0 h44" }
  words: Html = if label_shift is some(shift) { name_and_dip(bed, shift) } else { "" }
  """
    <g transform="translate({scale.x(bed.along())} {ground_y})">
    <path d="{shape}" transform="rotate({turn.text()})" stroke="#a0421c" stroke-width="2.5"/><circle r="2.5"/>
    {words}</g>
    """
}

// Text is placed by its baseline, which is 4 pixels from its middle.
fn name_and_dip(bed: Bed, shift: Pixels) -> Html {
  x = (shift + 4).text().without_trailing_zeros()
  """
    <text transform="translate({x} {name_drop}) rotate(-90)" text-anchor="end">{bed_label(bed)}</text>
    <text transform="translate({x} -7) rotate(-90)">{bed.apparent_dip.text()}°</text>
    """
}

fn bed_label(bed: Bed) -> Text {
  name = short_name(bed.outcrop)
  match bed.source {
    :reading(_) => name
    :mean(readings, _) => "{name} ({readings})"
    :disputed(_) => "{name} (?)"
  }
}

// XML has no way to write most control characters, and one of them would spoil the whole picture.
fn short_name(outcrop: Str) -> Text {
  var name = ""
  for letter in outcrop.char_list().first_items(max_label_chars) {
    is_unwritable = Int(letter) < 0x20 or Int(letter) is 0xfffe | 0xffff
    name.push_char(if is_unwritable { ' ' } else { letter })
  }

  if outcrop.char_count() > max_label_chars { name + "…" } else { name }
}
