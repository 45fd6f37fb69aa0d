test "an area covers its inside, and not a notch in it" {
  notched = area(:teal, "M 0,0 L 30,0 30,30 15,10 0,30 Z")
  expect notched.covers(Point(15, 5)) and notched.covers(Point(28, 20))
  expect not notched.covers(Point(15, 20)) and not notched.covers(Point(-5, 10))
}

test "a curve bulges halfway to its control point" {
  dome = wash(:teal, "M 0,0 Q 50,-100 100,0 Z")
  expect dome.covers(Point(50, -49)) and not dome.covers(Point(50, -51))
}

test "a rod covers its width, and not the gap between its strokes" {
  rungs = rod(:teal, 6, "M 0,0 L 40,0 M 0,20 L 40,20")
  expect rungs.covers(Point(20, 3)) and rungs.covers(Point(42, 20))
  expect not rungs.covers(Point(20, 10)) and not rungs.covers(Point(44, 0))
}

expect not line("M 0,0 L 10,0").covers(Point(5, 0))

test "a circle covers what's within its radius" (x: i8, y: i8) {
  point = Point(F64(x), F64(y))
  is_covered = area(:teal, circle(0, 0, 100)).covers(point)
  expect if is_covered { point.length() < 100.5 } else { point.length() > 99.5 }
}
