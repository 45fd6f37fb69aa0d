// With its gap, this reaches 12 across and 7 down.
const room = Room(20, 10)
const box = Extent.around(Point(50, 20), Point(100, 40))

expect box == Extent { left: 0.0, right: 100.0, top: 0.0, bottom: 40.0 }

test "a room may touch a box from outside, but not reach into it" {
  (touching, over) = each(
    (Point(-12, 20), Point(-11.5, 20)),
    (Point(112, 20), Point(111.5, 20)),
    (Point(50, -7), Point(50, -6.5)),
    (Point(50, 47), Point(50, 46.5)),
  )
  expect room.is_clear_of(box, touching) and not room.is_clear_of(box, over)
}

test "a room that sticks out of a frame is moved just far enough" {
  (outside, inside) = each((Point(11, 6), Point(12, 7)), (Point(500, 34), Point(88, 33)))
  expect not room.is_inside(box, outside) and room.is_inside(box, inside)
  expect room.moved_inside(box, outside) == inside
}
