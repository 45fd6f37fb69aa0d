// A route as text, for storage and for links. "69.8.0_162.32.6" is two stops, as x, y and pause.
import ./route { Pause, Route, Spot, Stop, is_in_reach }

pub fn write_route(stops: [Stop]) -> Text {
  stops.map(it => "{it.at.x}.{it.at.y}.{it.pause}").join("_")
}

pub fn read_route(text: Str) -> Route? {
  var stops = List<Stop>()
  if text.is_empty() { return stops }
  for part in text.split('_') { stops.push(try read_stop(part)) }
  stops
}

fn read_stop(text: Str) -> Stop? {
  [x, y, pause] = text.split('.').list() else return none
  at = Spot { x: try x.to_int(), y: try y.to_int() }
  if not is_in_reach(at) { return none }
  Stop { at, pause: try Pause.of(try pause.to_int()) }
}

test "a route reads back as it was written" (stops: List<Stop>) {
  expect read_route(write_route(stops)) == stops
}

expect ["1.2", "1.2.-1", "1.2.0_", "9999.0.0", "goat"].all(text => read_route(text) is none)
