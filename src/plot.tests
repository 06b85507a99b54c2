// Reads a drawing back as the strokes and labels that a browser would show. It only knows the SVG
// that drawing.stet writes.
import html

// In pixels, with y pointing down.
pub data Spot { x: F64, y: F64 }

pub data Stroke { from: Spot, to: Spot }

pub fn Stroke.length(self) -> F64 { (@to.x - @from.x).hypot(@to.y - @from.y) }

// In degrees, clockwise from the top of the picture.
pub fn Stroke.heading(self) -> F64 { (@to.x - @from.x).atan2(@from.y - @to.y).to_degrees() }

pub data Label { at: Spot, text: Text }

// A group that's been moved into place, and the straight strokes and the labels in it.
pub data Mark { at: Spot, strokes: List<Stroke> = [], labels: List<Label> = [] }

pub data Plot {
  size: Spot = Spot { x: 0.0, y: 0.0 },
  lines: List<Stroke> = [],
  thin: List<Stroke> = [],
  dashed: List<Stroke> = [],
  marks: List<Mark> = [],
  labels: List<Label> = [],
}

// The marks that are on the section's line. A labelled one has its name, and then its dip.
pub fn Plot.traces(self) -> List<Mark> { @marks.filter(mark => mark.at.y == @lines[1].from.y) }

pub fn Plot.labelled_traces(self) -> List<Mark> {
  @traces().filter(trace => not trace.labels.is_empty())
}

// How many beds the drawing says have no label.
pub fn Plot.said_unlabelled(self) -> Int {
  note = @labels.first_where(label => label.text.contains("no label")) else return 0
  note.text.cut(' ').0.to_int() else panic("{note.text} doesn't begin with a number")
}

// Whether each is at least 12 pixels to the right of the last. They're drawn to a tenth of a pixel.
pub fn are_apart(xs: [F64]) -> Bool {
  for i in 1..xs.size {
    if xs[i] - xs[i - 1] < 11.999 { return false }
  }

  true
}

// A label's letters reach up to 12 pixels to the left of their baseline, and 4 to its right.
pub fn Plot.has_readable_labels(self) -> Bool {
  [0, 1].all(part => {
    xs = @labelled_traces().map(trace => trace.labels[part].at.x)
    are_apart(xs) and xs.all(x => 12.0 <= x <= @size.x - 4.0)
  })
}

// Where an element's own origin is, and how far it's turned clockwise, in radians.
data Frame { origin: Spot = Spot { x: 0.0, y: 0.0 }, turn: F64 = 0.0 }

fn Frame.place(self, x: F64, y: F64) -> Spot {
  Spot {
    x: @origin.x + x * @turn.cos() - y * @turn.sin(),
    y: @origin.y + x * @turn.sin() + y * @turn.cos(),
  }
}

pub fn number(text: Str) -> F64 { text.to_float() else panic("{text} isn't a number") }

fn attribute(tag: html.Tag, name: Str) -> F64 { number(tag.get(name) else "0") }

fn Frame.inside(self, tag: html.Tag) -> Frame {
  var frame = self
  for step in (tag.get("transform") else "").split(')') {
    match step.replace("(", " ").words().list() {
      [] => {}
      ["translate", x, y] => frame.origin = frame.place(number(x), number(y))
      ["rotate", degrees] => frame.turn += number(degrees).to_radians()
      else => panic("unknown transform {step}")
    }
  }

  frame
}

fn strokes_of(path: Str, frame: Frame) -> List<Stroke> {
  var commands = Text(path), strokes = List<Stroke>(), x = 0.0, y = 0.0
  for letter in ["M", "h", "v", "l", "a", "z"] { commands = commands.replace(letter, ";{letter} ") }
  for command in commands.split(';') {
    from = frame.place(x, y)
    match command.words().list() {
      ["M", to_x, to_y] => {
        (x, y) = (number(to_x), number(to_y))
        continue
      }
      ["h", right] => x += number(right)
      ["v", down] => y += number(down)
      ["l", right, down] => (x, y) = (x + number(right), y + number(down))
      [] | ["z"] | ["a", ..] => continue  // these only come last in a path
      else => panic("unknown path command {command}")
    }

    strokes.push(Stroke { from, to: frame.place(x, y) })
  }

  strokes
}

pub fn read_plot(svg: Str) -> Plot {
  var plot = Plot {}, group = Frame {}, mark: Mark? = none, label_at: Spot? = none
  for token in html.tokens(svg) {
    match token {
      :start(tag) => {
        frame = group.inside(tag)
        if tag.get("viewbox") is some(box) and box.words().list() is [_, _, width, height] {
          plot.size = Spot { x: number(width), y: number(height) }
        } else if tag.name == "g" and tag.get("transform") is not none {
          (group, mark) = (frame, Mark { at: frame.origin })
        } else if tag.name == "line" {
          from = frame.place(attribute(tag, "x1"), attribute(tag, "y1"))
          line = Stroke { from, to: frame.place(attribute(tag, "x2"), attribute(tag, "y2")) }
          if tag.get("stroke-dasharray") is not none {
            plot.dashed.push(line)
          } else if number(tag.get("stroke-width") else "1") < 1.0 {
            plot.thin.push(line)
          } else {
            plot.lines.push(line)
          }
        } else if tag.name == "text" {
          label_at = frame.place(attribute(tag, "x"), attribute(tag, "y"))
        } else if tag.get("d") is some(path) and edit mark is some(open) {
          open.strokes += strokes_of(path, frame)
        }
      }
      :text(text) => if label_at.take() is some(at) {
        label = Label { at, text }
        if edit mark is some(open) { open.labels.push(label) } else { plot.labels.push(label) }
      }
      :end(name) => if name == "g" and mark.take() is some(closed) {
        plot.marks.push(closed)
        group = Frame {}
      }
      :comment(_) => {}
    }
  }

  plot
}
