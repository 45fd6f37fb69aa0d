// A slow model of what a browser paints for a mark. It reads the path by itself, follows curves
// more finely than marks.stet does, and fills by SVG's rule of nonzero winding.
import ./geometry { Point }
import ./marks { Mark, Style }

pub type Painting { style: Style, edges: List<(Point, Point)> }

pub fn Painting.new(mark: Mark) -> Painting {
  var edges = List<(Point, Point)>()
  for path in mark.path.split('M') {
    points = points_along(path)
    first = points.first() else continue
    for index in 1..points.size { edges.push((points[index - 1], points[index])) }
    if mark.style is not :rod(_) or path.has('Z') { edges.push((points[points.size - 1], first)) }
  }

  Painting { style: mark.style, edges }
}

fn points_along(path: Str) -> List<Point> {
  var points = List<Point>(), waiting = List<Point>(), needed = 1
  for word in path.words() {
    if word is "L" | "Z" | "Q" {
      needed = if word == "Q" { 2 } else { 1 }
      continue
    }

    [x, y] = word.split(',').list().filter_map(it => it.to_float()) else panic("it isn't a point")
    waiting.push(Point(x, y))
    if waiting.size < needed { continue }
    if waiting is [pull, to] {
      from = points[points.size - 1]
      for step in 1..24 {
        share = F64(step) / 24.0
        points.push(mix(mix(from, pull, share), mix(pull, to, share), share))
      }
    }

    points.push(Point(x, y))
    waiting.clear()
  }

  points
}

fn mix(from: Point, to: Point, share: F64) -> Point { from + (to - from) * share }

// How far the point is inside the paint, which is negative if it's outside.
pub fn Painting.depth_at(self, point: Point) -> F64 {
  var distance = F64.max_value(), winding = 0
  for (from, to) in @edges {
    (edge, offset) = (to - from, point - from)
    share = (offset.dot(edge) / max(edge.dot(edge), 0.000001)).clamp(0.0, 1.0)
    distance = min(distance, (mix(from, to, share) - point).length())
    if from.y <= point.y < to.y and edge.cross(offset) > 0.0 { winding += 1 }
    if to.y <= point.y < from.y and edge.cross(offset) < 0.0 { winding -= 1 }
  }

  match @style {
    :rod(width) => width / 2.0 - distance
    :area | :wash if winding != 0 => distance
    else => -distance
  }
}
