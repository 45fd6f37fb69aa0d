// Where each stop's pause is written.
import ../art/geometry { Extent, Point }
import ../rules/drafting { stop_radius }
import ../rules/route { Stop }
import ./spacing { Room }
import ./workshop { phone_crop }

pub const tag_size = Point(42, 21)
const room = Room(tag_size.x, tag_size.y)
const circle_size = Point(stop_radius, stop_radius) * 2.0

// The ways from a stop to the middle of a tag that's beside it, best first. Even a stop in a corner
// of the machine's reach has one that's inside the figure.
const sides = [
  Point(25, -24), Point(-25, -24), Point(25, 24), Point(-25, 24),
  Point(0, -24), Point(0, 24), Point(34, 0), Point(-34, 0),
]

// The way from each stop to the middle of its tag, or none if it has no pause.
pub fn tag_offsets(stops: [Stop]) -> List<Point?> {
  places = stops.map(it => it.at.point())
  var offsets = List<Point?>(), taken = places.map(at => Extent.around(at, circle_size))
  for index, at in places {
    if stops[index].pause == 0 {
      offsets.push(none)
      continue
    }

    inside = sides.filter(side => room.is_inside(phone_crop, at + side))
    offset = inside.first_where(side => is_clear(at, side, taken, places)) else inside[0]
    offsets.push(offset)
    taken.push(Extent.around(at + offset, tag_size))
  }

  offsets
}

// A tag that's nearer to another stop would seem to be that one's, so that's not clear either.
fn is_clear(at: Point, side: Point, taken: [Extent], stop_places: [Point]) -> Bool {
  middle = at + side
  taken.all(box => room.is_clear_of(box, middle))
    and stop_places.all(other => (other - middle).length() >= side.length())
}
