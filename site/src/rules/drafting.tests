import random
import ../route_helpers { each_customer }
import ./route { Spot }

const two_stops: Route = [stop(0, 0, pause: 3), stop(100, 0)]
const pins = [Point(200, 50), Point(210, 50)]

expect take_hold(two_stops, Point(4, 4), pins, 14) == Draft { stops: two_stops, held: 0 }
expect take_hold(two_stops, Point(207, 55), pins, 14).stops == two_stops + [stop(210, 50)]

expect take_hold(two_stops, Point(52, 3), pins, 14)
  == Draft { stops: [two_stops[0], stop(52, 3), two_stops[1]], held: 1 }

test "a stop that's moved keeps its pause, and stays in the machine's reach" {
  var draft = take_hold(two_stops, Point(0, 0), pins, 14)
  draft.move_to(Point(-400, 20), pins, 14)
  expect draft.stops == [stop(-250, 20, pause: 3), stop(100, 0)]
}

expect with_stop_after([stop(-10, 5, pause: 2), stop(-13, 6)], 0)
  == [stop(-10, 5, pause: 2), stop(-11, 5), stop(-13, 6)]

test "a press right on a pin that shows puts a stop there, whichever other pin has one" {
  fitting = each_customer(last_walk_in: 40).fitting
  scene = fitting.scene_at(0.0, [])
  places = fitting.pins().map(pin => pin.place_in(scene))
  for first in places.map(place => stop_near(place, [], 0)) {
    for pressed in places.filter(place => (place - first.at.point()).length() > 11.0) {
      for snap in [14.0, 24.0] {
        expect take_hold([first], pressed, places, snap).stops == [first, stop_near(pressed, [], 0)]
      }
    }
  }
}

fn squared_distance(a: Spot, b: Spot) -> Int { (a.x - b.x).pow(2) + (a.y - b.y).pow(2) }

// The rule in whole numbers, so that its ties are exact. A stop's circle has a radius of 11.
fn takes_a_stop(press: Spot, stops: [Spot], pin_spots: [Spot], snap: Int) -> Bool {
  to_stop = stops.map(it => squared_distance(it, press)).min() else return false
  free = pin_spots.filter(pin => stops.all(it => squared_distance(it, pin) > 11 * 11))
  if to_stop > 11 * 11 and free.any(pin => squared_distance(pin, press) < to_stop) { return false }
  to_stop <= snap * snap
}

test "every press among crowded stops and pins takes the nearest stop, or adds one" (seed: u32) {
  var dice = random.new(seed)
  spots = List.filled_by(7, _ => Spot { x: dice.below(70), y: dice.below(30) })
  (stop_spots, pin_spots) = (spots[..seed % 4], spots[2..])
  (stops, places) = (stop_spots.map(at => Stop { at }), pin_spots.map(it => it.point()))
  for snap in [14, 24] {
    for index in 0..70 * 30 {
      press = Spot { x: index % 70, y: index / 70 }
      draft = take_hold(stops, press.point(), places, F64(snap))
      if takes_a_stop(press, stop_spots, pin_spots, snap) {
        held = squared_distance(stop_spots[draft.held], press)
        expect draft.stops == stops and stop_spots.all(it => squared_distance(it, press) >= held)
      } else {
        expect draft.stops[..draft.held] + draft.stops[draft.held + 1..] == stops
        expect [draft.stops[draft.held]] == take_hold([], press.point(), places, F64(snap)).stops
      }
    }
  }
}
