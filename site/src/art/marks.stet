// The marks that a drawing is made of. The page draws a mark's path, and the needle is tested
// against that same path, so what's seen is what's sewn.
import ./geometry { Frame, Point }

// The book is printed in orange and teal. Its brown and its near black are one over the other.
pub table Ink  | paint: Literal {
  paper        | "#f8f0dc"
  pale_orange  | "#f0cfa2"
  orange       | "#de8d55"
  rust         | "#b8633a"
  pale_teal    | "#b9d2c3"
  teal         | "#5d9c94"
  deep_teal    | "#35706e"
  skin         | "#8d5d41"
  dark         | "#27403e"
  cloth        | "url(#cloth)"
  shaded_cloth | "url(#shaded-cloth)"
  chair_paint  | "url(#chair-paint)"
  shirting     | "url(#shirting)"
  trimming     | "url(#trimming)"
}

// An area is filled and outlined, a wash is only filled, and a rod is a thick stroke. A line is
// just a detail, with nothing there to sew.
pub type Style = area | wash | rod(width: F64) | line

pub type Mark {
  pub readonly style: Style,
  pub readonly ink: Ink,
  pub readonly path: Text,
  // Each stroke of the path, as short straight steps.
  strokes: List<List<Point>>,
}

pub fn area(ink: Ink, path: Str) -> Mark {
  Mark { style: :area, ink, path, strokes: flatten(path) }
}

pub fn wash(ink: Ink, path: Str) -> Mark { Mark { ..area(ink, path), style: :wash } }

pub fn rod(ink: Ink, width: F64, path: Str) -> Mark {
  Mark { ..area(ink, path), style: :rod(width) }
}

pub fn line(path: Str, ink: Ink = :dark) -> Mark { Mark { style: :line, ink, path, strokes: [] } }

pub fn Mark.corners(self) -> List<Point> { @strokes.flat_map(stroke => stroke) }

pub fn Mark.covers(self, point: Point) -> Bool {
  match @style {
    :area | :wash => @strokes.any(corners => surrounds(corners, point))
    :rod(width) => @strokes.any(stroke => passes_within(stroke, point, width / 2.0))
    :line => false
  }
}

// A ray from a point that's inside crosses the edge an odd number of times.
fn surrounds(corners: [Point], point: Point) -> Bool {
  var is_inside = false
  for index, from in corners {
    to = corners[(index + 1) % corners.size]
    if (from.y > point.y) == (to.y > point.y) { continue }
    crossing = from.x + (to.x - from.x) * (point.y - from.y) / (to.y - from.y)
    if point.x < crossing { is_inside = not is_inside }
  }

  is_inside
}

fn passes_within(stroke: [Point], point: Point, distance: F64) -> Bool {
  for index in 1..stroke.size {
    (along, offset) = (stroke[index] - stroke[index - 1], point - stroke[index - 1])
    nearest = along.direction() * offset.dot(along.direction()).clamp(0.0, along.length())
    if (offset - nearest).length() <= distance { return true }
  }

  false
}

// Reads the part of SVG's path language that the drawings use: M, L, Q and Z, with points as x,y.
fn flatten(path: Str) -> List<List<Point>> {
  var strokes = List<List<Point>>()
  for stroke in path.split('M') {
    if not stroke.is_blank() { strokes.push(flatten_stroke(stroke)) }
  }

  strokes
}

fn flatten_stroke(stroke: Str) -> List<Point> {
  var points = List<Point>(), is_curved = false
  var control: Point? = none
  for word in stroke.words() {
    if word is "L" | "Q" | "Z" {
      is_curved = word == "Q"
    } else if control.take() is some(pull) {
      points.append(curve(points[points.size - 1], pull, read_point(word)))
    } else if is_curved {
      control = read_point(word)
    } else {
      points.push(read_point(word))
    }
  }

  points
}

fn read_point(word: Str) -> Point {
  (x, y) = word.cut(',')
  (some(across), some(down)) = (x.to_float(), y?.to_float()) else panic("a drawing has a bad point")
  Point(across, down)
}

const steps_in_curve = 6

fn curve(from: Point, pull: Point, to: Point) -> List<Point> {
  List.filled_by(steps_in_curve, step => {
    done = F64(step + 1) / F64(steps_in_curve)
    left = 1.0 - done
    from * (left * left) + pull * (2.0 * left * done) + to * (done * done)
  })
}

// The path of an ellipse, in eight curves.
pub fn oval(x: F64, y: F64, x_radius: F64, y_radius: F64) -> Text {
  frame = Frame { origin: Point(x, y), x_axis: Point(x_radius, 0), y_axis: Point(0, y_radius) }
  tangent_length = 0.4142
  var at = Point(1, 0), path = "M {frame.place(at).svg()} Q"
  for _ in 0..8 {
    pull = at + at.turned_clockwise() * tangent_length
    at = (at + at.turned_clockwise()).direction()
    path.add(" {frame.place(pull).svg()} {frame.place(at).svg()}")
  }

  path + " Z"
}

pub fn circle(x: F64, y: F64, radius: F64) -> Text { oval(x, y, radius, radius) }
