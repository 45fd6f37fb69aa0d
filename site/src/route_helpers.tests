// Routes for the tests that have to hold whatever the player does.
import random
import ./rules/fitting { Fitting }
import ./rules/route { Route, stop }

// Each route starts at any second of the visit, and keeps crossing the customer. So many of them
// catch several things, which a generated list of stops seldom does.
pub fn scribbles(fitting: Fitting, seed: u32, count: Size) -> List<Route> {
  var dice = random.new(seed), routes = List<Route>()
  for _ in 0..count {
    var route = Route()
    width = 400 + 250 * dice.below(2)
    for index in 0..1 + dice.below(7) {
      wait = if index == 0 { dice.below(fitting.timetable.leaves_at) } else { dice.below(15) - 9 }
      route.push(stop(dice.below(width) - 200, dice.below(480) - 280, pause: max(wait, 0)))
    }

    routes.push(route)
  }

  routes
}
