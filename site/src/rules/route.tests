import ../route_helpers { route_from }

expect steps_of([]).is_empty()
expect stop(-9000, 9000).at == Spot { x: reach_left, y: reach_bottom }

test "stitches are evenly spaced, and the needle is up during a pause" {
  steps = steps_of([stop(0, 0), stop(24, 0, pause: 1), stop(24, -10)])
  expect steps.map(step => step.at.x) == [0, 8, 16, 24, 24, 24, 24, 24, 24, 24]
  expect steps.map(step => step.is_down)
    == [true, true, true, false, false, false, false, false, true, true]
  expect steps[9].at.y == -10
}

test "the route is continuous: the needle never jumps" (numbers: List<(i8, i8, u8)>) {
  steps = steps_of(route_from(numbers, 3))
  for tick in 1..max(steps.size, 1) {
    (from, to) = (steps[tick - 1].at, steps[tick].at)
    expect (to.x - from.x).abs() <= 10 and (to.y - from.y).abs() <= 10
  }
}

test "the needle is at each stop at the times that are shown for it" (numbers: List<(i8, i8, u8)>) {
  route = route_from(numbers, 3)
  steps = steps_of(route)
  expect steps.count(step => not step.is_down) == route.sum(it => it.pause * 5)
  for index, visit in visits_of(route) {
    expect steps[visit.leaves] == Step { at: route[index].at, is_down: true }
    expect steps[visit.arrives].at == route[index].at
    expect steps[visit.arrives..visit.leaves].count(step => not step.is_down)
      == route[index].pause * 5
  }
}
