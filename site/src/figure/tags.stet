// Where each stop's pause is written.
import ../art/geometry { Point }
import ../rules/drafting { stop_radius }
import ../rules/route { Stop }
import ./workshop { phone_crop }

pub const tag_size = Point(42, 21)

// The space that's left around a tag, which its outline takes some of.
const gap = 2.0

// The ways from a stop to the middle of a tag that's beside it, best first. Even a stop in a corner
// of the machine's reach has one that's inside the figure.
const sides = [
  Point(25, -24), Point(-25, -24), Point(25, 24), Point(-25, 24),
  Point(0, -24), Point(0, 24), Point(34, 0), Point(-34, 0),
]

// The way from each stop to the middle of its tag, or none if it has no pause.
pub fn tag_offsets(stops: [Stop]) -> List<Point?> {
  circles = stops.map(it => it.at.point())
  var offsets = List<Point?>(), tags = List<Point>()
  for index, at in circles {
    if stops[index].pause == 0 {
      offsets.push(none)
      continue
    }

    inside = sides.filter(side => is_in_figure(at + side))
    offset = inside.first_where(side => is_clear(at, side, circles, tags)) else inside[0]
    offsets.push(offset)
    tags.push(at + offset)
  }

  offsets
}

fn is_in_figure(middle: Point) -> Bool {
  margin = tag_size / 2.0 + Point(gap, gap)
  phone_crop.left + margin.x <= middle.x <= phone_crop.right - margin.x
    and phone_crop.top + margin.y <= middle.y <= phone_crop.bottom - margin.y
}

// A tag that's nearer to another stop would seem to be that one's, so that's not clear either.
fn is_clear(at: Point, side: Point, circles: [Point], tags: [Point]) -> Bool {
  middle = at + side
  tags.all(other => are_apart(middle, other, tag_size)) and circles.all(other => {
    are_apart(middle, other, tag_size / 2.0 + Point(stop_radius, stop_radius))
      and (other - middle).length() >= side.length()
  })
}

// Whether there's a gap between two boxes, whose middles are `touching` apart when they touch.
fn are_apart(a: Point, b: Point, touching: Point) -> Bool {
  (a.x - b.x).abs() >= touching.x + gap or (a.y - b.y).abs() >= touching.y + gap
}
