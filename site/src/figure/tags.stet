// Where each stop's pause is written.
import ../art/geometry { Point }
import ../rules/route { Stop }

pub const tag_size = Point(42, 21)

// The way from each stop to the middle of its tag, or none if it has no pause.
pub fn tag_offsets(stops: [Stop]) -> List<Point?> {
  stops.map(it => if it.pause > 0 { some(Point(25, -19.5)) } else { none })
}
