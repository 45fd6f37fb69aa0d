const two_stops: Route = [stop(0, 0, pause: 3), stop(100, 0)]
const pins = [Point(200, 50), Point(210, 50)]

expect take_hold(two_stops, Point(4, 4), pins, 14) == Draft { stops: two_stops, held: 0 }
expect take_hold(two_stops, Point(207, 55), pins, 14).stops == two_stops + [stop(210, 50)]

expect take_hold(two_stops, Point(52, 3), pins, 14)
  == Draft { stops: [two_stops[0], stop(52, 3), two_stops[1]], held: 1 }

test "a stop that's moved keeps its pause, and stays in the machine's reach" {
  var draft = take_hold(two_stops, Point(0, 0), pins, 14)
  draft.move_to(Point(-400, 20), pins, 14)
  expect draft.stops == [stop(-250, 20, pause: 3), stop(100, 0)]
}

expect with_stop_after([stop(-10, 5, pause: 2), stop(-13, 6)], 0)
  == [stop(-10, 5, pause: 2), stop(-11, 5), stop(-13, 6)]
