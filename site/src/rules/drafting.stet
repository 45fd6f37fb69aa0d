// What a press on the figure takes hold of, and where it puts it.
import ../art/geometry { Point }
import ./route { Pause, Route, Stop, stop }

// A stop is drawn as a circle of this radius.
pub const stop_radius = 11.0

// A leg of the route has a handle in its middle if it's at least this long.
const shortest_split = 64.0

// A stop that's in the player's hand, and the route that there will be once it's let go.
pub data Draft { stops: Route, held: Int } where 0 <= held < stops.size

// The stop for a point, which moves onto a pin if there's one within `snap` of it.
pub fn stop_near(point: Point, pins: [Point], snap: F64, pause: Pause = 0) -> Stop {
  place = if nearest(pins, point, snap) is some(index) { pins[index] } else { point }
  stop(place.x.round().to_int_clamped(), place.y.round().to_int_clamped(), pause: pause)
}

fn nearest(places: [Point], point: Point, within: F64) -> Int? {
  best = try places.min_by(place => (place - point).length())
  if (best - point).length() <= within {
    places.find_last_where(place => place == best)
  } else {
    none
  }
}

// A place on the route where a stop can be put in, which would then have this index.
pub data Split { index: Int, at: Point }

pub fn splits_of(stops: [Stop]) -> List<Split> {
  var splits = List<Split>()
  for index in 1..max(stops.size, 1) {
    (from, to) = (stops[index - 1].at.point(), stops[index].at.point())
    if (to - from).length() >= shortest_split {
      splits.push(Split { index, at: (from + to) / 2.0 })
    }
  }

  splits
}

// A press that only comes near a stop's circle is meant for a free pin, if one of those is nearer.
fn stop_pressed(places: [Point], point: Point, pins: [Point], snap: F64) -> Int? {
  index = try nearest(places, point, snap)
  distance = (places[index] - point).length()
  is_for_a_pin = distance > stop_radius
    and pins.any(pin => (pin - point).length() < distance and is_free_pin(pin, places))
  if is_for_a_pin { none } else { index }
}

fn is_free_pin(pin: Point, stop_places: [Point]) -> Bool {
  stop_places.all(place => (place - pin).length() > stop_radius)
}

// A press takes the stop that's there, or else splits the route there, or else extends it.
pub fn take_hold(stops: [Stop], point: Point, pins: [Point], snap: F64) -> Draft {
  if stop_pressed(stops.map(it => it.at.point()), point, pins, snap) is some(held) {
    return Draft { stops, held }
  }

  splits = splits_of(stops)
  held = nearest(splits.map(split => split.at), point, snap * 0.7).map(it => splits[it].index)
    else stops.size
  Draft { stops: stops[..held] + [stop_near(point, pins, snap)] + stops[held..], held }
}

pub fn Draft.move_to(edit self, point: Point, pins: [Point], snap: F64) {
  @stops[@held] = stop_near(point, pins, snap, pause: @stops[@held].pause)
}

// The route with a new stop halfway from the one at `index` to the next.
pub fn with_stop_after(stops: [Stop], index: Int) -> Route {
  require 0 <= index < stops.size - 1
  claim result.size == stops.size + 1 and result[..=index] + result[index + 2..] == stops
  claim result[index + 1].pause == 0
  claim is_halfway(result[index + 1].at.x, stops[index].at.x, stops[index + 1].at.x)
  claim is_halfway(result[index + 1].at.y, stops[index].at.y, stops[index + 1].at.y)

  (from, to) = (stops[index].at, stops[index + 1].at)
  added = stop(from.x + (to.x - from.x) / 2, from.y + (to.y - from.y) / 2)
  stops[..=index] + [added] + stops[index + 1..]
}

// A half unit is rounded toward `from`.
spec fn is_halfway(at: Int, from: Int, to: Int) -> Bool {
  min(from, to) <= at <= max(from, to) and 0 <= (to - at).abs() - (at - from).abs() <= 1
}
