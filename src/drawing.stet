// Draws a section as SVG. On top is a map, turned so that the line runs from left to right, with a
// strike and dip symbol for each bed. Below it is the section, with each bed at its apparent dip.
import markup
import ./grid { Point }
import ./layout { Label, Layout, Scale, Trace, ground_y, map_y, name_drop, width }
import ./pixels { Pixels }
import ./section { Bed, Section }

pub fn draw(section: Section) -> Html {
  Layout { scale, traces, height } = Layout(section)
  line = section.line
  (start_x, end_x) = (scale.x(0.0), scale.x(line.length()))
  north = 90.0 - F64(line.trend())  // clockwise from the top of the picture
  ties = section.beds.filter_map(bed => tie_to_crossing(bed, scale))
  symbols = section.beds.map(bed => map_symbol(bed, scale, north))
  pointers = traces.filter_map(trace => pointer_to_label(trace))
  beds = List.filled_by(traces.size, i => bed_in_section(section.beds[i], traces[i]))
  note = note_on_labels(traces.count(trace => trace.label is none))
  subject = if section.is_by_outcrop { ", showing outcrop means" } else { "" }
  projection = if section.is_along_strike { ", projected along strike where possible" } else { "" }
  key: Html = if section.is_by_outcrop { key_to_labels(height) } else { "" }
  """
    <svg xmlns="http://www.w3.org/2000/svg" viewBox="0 0 {width} {height}" font-family="sans-serif" font-size="12">
    <rect width="{width}" height="{height}" fill="white"/>
    <text x="20" y="28" font-size="16">Section from A ({coordinates(line.start)}) to B ({coordinates(line.end)}){subject}</text>
    <text x="20" y="48">Trend {line.trend().text()}°, length {line.length().to_fixed(0)} m, beds within {section.within} m{projection}</text>
    <g transform="translate({width - 40.0} 45) rotate({north.to_fixed(1)})">
    <path d="M0 -16 l6 30 l-6 -6 l-6 6 z"/><text y="-20" text-anchor="middle">N</text></g>
    <text x="20" y="75" font-weight="bold">Map, with true dips</text>
    <text x="20" y="{ground_y - 45.0}" font-weight="bold">Section, with apparent dips</text>{note}
    {section_line(start_x, end_x, map_y)}
    {section_line(start_x, end_x, ground_y)}
    {ties}{symbols}
    {pointers}{beds}{key}
    </svg>
    """
}

fn key_to_labels(height: F64) -> Html {
  """
    <text x="20" y="{height - 12.0}" fill="#666">A number in brackets is how many readings a mean counts. A question mark is for one reading of a disputed outcrop.</text>
    """
}

fn note_on_labels(missing: Int) -> Html {
  if missing == 0 { return "" }
  subject = if missing == 1 { "1 bed has" } else { "{missing} beds have" }
  """
    <text x="{width - 20.0}" y="{ground_y - 45.0}" text-anchor="end" fill="#666">{subject} no label, for lack of room</text>
    """
}

fn coordinates(point: Point) -> Text { "{point.easting}, {point.northing}" }

fn section_line(start_x: Pixels, end_x: Pixels, y: F64) -> Html {
  """
    <line x1="{start_x}" y1="{y}" x2="{end_x}" y2="{y}" stroke="#999"/>
    <g font-size="16" fill="#666"><text x="{start_x}" y="{y - 6.0}" text-anchor="end">A</text>
    <text x="{end_x}" y="{y - 6.0}">B</text></g>
    """
}

// The dashed line from a carried bed's symbol to where it lands.
fn tie_to_crossing(bed: Bed, scale: Scale) -> Html? {
  :crosses_at(crossing) = bed.carry else return none
  (from_x, from_y) = (scale.x(bed.position.along), scale.y(bed.position.offset))
  to_x = scale.x(crossing)
  tie: Html = """
    <line x1="{from_x}" y1="{from_y}" x2="{to_x}" y2="{map_y}" stroke="#666" stroke-width="0.75" stroke-dasharray="4 3"/>
    """
  tie
}

// Before it's turned, the strike points up, so the right-hand rule puts the dip's tick on the
// right.
fn map_symbol(bed: Bed, scale: Scale, north: F64) -> Html {
  shape = match bed.plane.dip {
    0 => "M0 -7 v14 M-7 0 h14 a7 7 0 0 0 -14 0 a7 7 0 0 0 14 0"
    90 => "M0 -14 v28 M-6 0 h12"
    else => "M0 -14 v28 M0 0 h7"
  }

  turn = north + F64(bed.plane.strike)
  (dip_x, dip_y) = (18.0 * turn.to_radians().cos(), 18.0 * turn.to_radians().sin() + 4.0)
  """
    <g transform="translate({scale.x(bed.position.along)} {scale.y(bed.position.offset)})">
    <path d="{shape}" transform="rotate({turn.to_fixed(1)})" fill="none" stroke="black" stroke-width="1.5"/>
    <text x="{dip_x.to_fixed(1)}" y="{dip_y.to_fixed(1)}" text-anchor="middle">{bed.plane.dip}</text></g>
    """
}

// The thin line from a bed to the top of its name, if that was moved aside.
fn pointer_to_label(trace: Trace) -> Html? {
  (from_x, to_x) = (trace.x, try trace.label?.x)
  if to_x == from_x { return none }
  pointer: Html = """
    <line x1="{from_x}" y1="{ground_y}" x2="{to_x}" y2="{ground_y + name_drop - 2.0}" stroke="#666" stroke-width="0.5"/>
    """
  pointer
}

// Before it's turned, the trace is level and points toward the section's end.
fn bed_in_section(bed: Bed, trace: Trace) -> Html {
  turn = if bed.dips_toward == :start { 180 - bed.apparent_dip } else { bed.apparent_dip }
  shape = if bed.apparent_dip == 0 { "M-22 0 h44" } else { "M0 0 h44" }
  words: Html = if trace.label is some(label) { name_and_dip(bed, label, trace.x) } else { "" }
  """
    <g transform="translate({trace.x} {ground_y})">
    <path d="{shape}" transform="rotate({turn.text()})" stroke="#a0421c" stroke-width="2.5"/><circle r="2.5"/>
    {words}</g>
    """
}

// Text is placed by its baseline, which is 4 pixels from its middle.
fn name_and_dip(bed: Bed, label: Label, bed_x: Pixels) -> Html {
  x = (label.x - bed_x + 4).text().without_trailing_zeros()
  """
    <text transform="translate({x} {name_drop}) rotate(-90)" text-anchor="end">{label.name}</text>
    <text transform="translate({x} -7) rotate(-90)">{bed.apparent_dip.text()}°</text>
    """
}
