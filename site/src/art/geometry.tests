expect ease(-1.0) == 0.0 and ease(0.5) == 0.5 and ease(7.0) == 1.0

test "a limb stretches along its length, and keeps its width" {
  frame = Frame.between(Point(10, 10), Point(10, 210), 100)
  expect frame.place(Point(50, 8)) == Point(2, 110)
  expect frame.mirrored().place(Point(50, 8)) == Point(18, 110)
}

test "find undoes place" (x: i8, y: i8, tilt: i8) {
  frame = Frame(Point(30, -7), tilt: F64(tilt) / 20.0).mirrored()
  local = Point(F64(x), F64(y))
  expect frame.find(frame.place(local)) is some(found) and (found - local).length() < 0.000001
}

expect Frame.between(Point(5, 5), Point(5, 5), 100).find(Point(5, 5)) is none
