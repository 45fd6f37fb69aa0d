// Customers and routes for the tests that have to hold whatever the player does.
import random
import ./book/contents { Chapter }
import ./book/staging { Exercise }
import ./queue/walk_ins { queue_length, walk_in }
import ./rules/fitting { Fitting }
import ./rules/outcome { Outcome, outcome_of }
import ./rules/puppet { Outfit }
import ./rules/route { Route, stop }
import ./rules/seams { Seam }
import ./rules/timetable { Timetable }

// Runs the test for each exercise and each walk-in.
pub fn each_customer(last_walk_in: Int = queue_length) -> Exercise {
  index = each(0..Chapter.all.size + last_walk_in)
  Chapter.all.get(index)?.exercise else walk_in(index - Chapter.all.size + 1)
}

// The visit of a man with a plain face and no hat, who wears whatever these seams are on.
pub fn plain_fitting(seams: [Seam], timetable: Timetable) -> Fitting {
  outfit = Outfit {
    face: :plain_face,
    hat: none,
    has_patch: seams.has(:patch),
    has_turn_up: seams.has(:turn_up),
  }

  Fitting { outfit, seams, timetable }
}

// A route from generated numbers, whose stops are spread out by `scale` around (`middle`, 0).
pub fn route_from(numbers: [(i8, i8, u8)], scale: Int, middle: Int = 0) -> Route {
  numbers.map(
    ((x, y, pause)) => stop(Int(x) * scale + middle, Int(y) * scale, pause: Int(pause) % 3)
  )
}

// Each route starts at any second of the visit, and keeps crossing the customer. So many of them
// catch several things, which a generated list of stops seldom does.
pub fn scribbles(fitting: Fitting, seed: u32, count: Size) -> List<Route> {
  var dice = random.new(seed), routes = List<Route>()
  for _ in 0..count {
    var route = Route()
    width = 400 + 250 * dice.below(2)
    for index in 0..1 + dice.below(7) {
      wait = if index == 0 { dice.below(fitting.timetable.leaves_at) } else { dice.below(15) - 9 }
      route.push(stop(dice.below(width) - 200, dice.below(480) - 280, pause: max(wait, 0)))
    }

    routes.push(route)
  }

  routes
}

// This exercise, and a walk-in who is chosen by the seed.
pub fn with_a_walk_in(chapter: Chapter, seed: u32) -> List<Exercise> {
  var dice = random.stream(seed, Int(chapter))
  [chapter.exercise, walk_in(1 + dice.below(queue_length))]
}

// A route, and what came of sewing it.
pub data Trial { fitting: Fitting, stops: Route, result: Outcome }

pub fn Trial.new(fitting: Fitting, stops: Route) -> Trial {
  Trial { fitting, stops, result: outcome_of(fitting, stops) }
}

// Sews the `routes` for this exercise, and those for a walk-in.
pub fn trials(chapter: Chapter, seed: u32, routes: fn(Exercise) -> List<Route>) -> List<Trial> {
  with_a_walk_in(chapter, seed)
    .flat_map(customer => routes(customer).map(stops => Trial(customer.fitting, stops)))
}

// The usual trials, which are `count` scribbles on each of the two customers.
pub fn scribbled_trials(chapter: Chapter, seed: u32, count: Size) -> List<Trial> {
  trials(chapter, seed, customer => scribbles(customer.fitting, seed, count))
}
