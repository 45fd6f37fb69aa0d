// Points, boxes, and the frames that put a drawing in its place. This uses only arithmetic and
// square roots, which every browser rounds alike, since whether a stitch catches something depends
// on it.

// y points down.
pub data Point { x: F64, y: F64 }
pub Point is vector

pub fn Point.new(x: F64, y: F64) -> Point { Point { x, y } }
pub fn Point.dot(self, other: Point) -> F64 { @x * other.x + @y * other.y }
pub fn Point.cross(self, other: Point) -> F64 { @x * other.y - @y * other.x }
pub fn Point.length(self) -> F64 { @dot(self).sqrt() }
pub fn Point.turned_clockwise(self) -> Point { Point(-@y, @x) }

pub fn Point.direction(self) -> Point {
  if @length() == 0.0 { Point(1, 0) } else { self / @length() }
}

// The point as it's written in an SVG path.
pub fn Point.svg(self) -> Text { "{@x.to_fixed(1)},{@y.to_fixed(1)}" }

// A box whose sides are level and upright.
pub data Extent { left: F64, right: F64, top: F64, bottom: F64 }

pub fn Extent.around(middle: Point, size: Point) -> Extent {
  (from, to) = (middle - size / 2.0, middle + size / 2.0)
  Extent { left: from.x, right: to.x, top: from.y, bottom: to.y }
}

// Where a drawing's origin and its two axes lie in the figure.
pub data Frame { origin: Point, x_axis: Point = Point(1, 0), y_axis: Point = Point(0, 1) }
pub Frame is vector

// `tilt` is the slope of the drawing's x axis, so a positive one turns it clockwise.
pub fn Frame.new(origin: Point, tilt: F64 = 0.0) -> Frame {
  x_axis = Point(1, tilt).direction()
  Frame { origin, x_axis, y_axis: x_axis.turned_clockwise() }
}

// Stretches a drawing that's `length` long between two joints, which foreshortens a limb.
pub fn Frame.between(from: Point, to: Point, length: F64) -> Frame {
  Frame {
    origin: from,
    x_axis: (to - from) / length,
    y_axis: (to - from).direction().turned_clockwise(),
  }
}

pub fn Frame.mirrored(self) -> Frame { Frame { ..self, y_axis: -@y_axis } }
pub fn Frame.moved_to(self, local: Point) -> Frame { Frame { ..self, origin: @place(local) } }

// Where a point of the drawing is in the figure.
pub fn Frame.place(self, local: Point) -> Point { @origin + @x_axis * local.x + @y_axis * local.y }

// Where a frame that lies inside this one is in the figure.
pub fn Frame.carry(self, inner: Frame) -> Frame {
  Frame {
    origin: @place(inner.origin),
    x_axis: @place(inner.x_axis) - @origin,
    y_axis: @place(inner.y_axis) - @origin,
  }
}

// The point of the drawing that's at `point`, or none if the drawing is squashed flat.
pub fn Frame.find(self, point: Point) -> Point? {
  area = @x_axis.cross(@y_axis)
  if area == 0.0 { return none }
  offset = point - @origin
  Point(offset.cross(@y_axis), @x_axis.cross(offset)) / area
}

pub fn Frame.svg(self) -> Text {
  axes = [@x_axis.x, @x_axis.y, @y_axis.x, @y_axis.y].map(number => number.to_fixed(3))
  "matrix({axes.join(" ")} {@origin.svg()})"
}

// Goes from 0 to 1 as `progress` does, but starts and ends gently.
pub fn ease(progress: F64) -> F64 {
  share = progress.clamp(0.0, 1.0)
  share * share * (3.0 - 2.0 * share)
}
