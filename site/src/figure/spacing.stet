// The room that a letter or a tag needs. Each is placed by its middle.
import ../art/geometry { Extent, Point }

// The space that's left around a letter or a tag, which its outline takes some of.
const gap = 2.0

// How far the room reaches from the middle.
pub data Room { across: F64, down: F64 }

pub fn Room.new(width: F64, height: F64) -> Room {
  Room { across: width / 2.0 + gap, down: height / 2.0 + gap }
}

pub fn Room.is_clear_of(self, box: Extent, at: Point) -> Bool {
  not (box.left - @across < at.x < box.right + @across
    and box.top - @down < at.y < box.bottom + @down)
}

// The nearest place to `at` that has the room inside the frame.
pub fn Room.moved_inside(self, frame: Extent, at: Point) -> Point {
  Point(
    at.x.clamp(frame.left + @across, frame.right - @across),
    at.y.clamp(frame.top + @down, frame.bottom - @down),
  )
}

pub fn Room.is_inside(self, frame: Extent, at: Point) -> Bool { @moved_inside(frame, at) == at }
