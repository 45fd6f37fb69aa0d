// An exercise, and the shorthand in which the book's timetables are written.
import ../art/fabrics { Fabric }
import ../art/geometry { Frame, Point }
import ../rules/fitting { Fitting }
import ../rules/pose { Pose, floor }
import ../rules/route { Route }
import ../rules/things { Thing }
import ../rules/timetable { Entry, Move, Prop }

pub data Exercise {
  title: Text,
  customer_name: Text,
  brief: Text,
  hint: Text,
  // The caption for clean work.
  praise: Text,
  trousers: Fabric,
  shirt: Fabric,
  fitting: Fitting,
  solution: Route,
  // The things that an advanced student is to send him home with, and a route that does it.
  special_order: List<Thing>,
  special_solution: Route,
}

pub fn entry(second: Int, words: Str, pose: Pose, moves: [Move] = []) -> Entry {
  Entry { second, words, pose, moves }
}

pub fn stand(prop: Prop, x: F64, tilt: F64 = 0.0) -> Move { put(prop, x, floor, tilt: tilt) }

pub fn put(prop: Prop, x: F64, y: F64, tilt: F64 = 0.0) -> Move {
  Move { prop, to: Frame(Point(x, y), tilt: tilt) }
}

// The same move, reflected to the other side of the customer.
pub fn reflected(move: Move) -> Move {
  mirror = Frame { origin: Point(0, 0), x_axis: Point(-1, 0) }
  Move { ..move, to: mirror.carry(move.to) }
}
