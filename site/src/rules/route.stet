// The route that the player lays out, and where it puts the needle at each tick of the clock.
// It's all in whole numbers, so that it comes out the same on every machine.
import ../art/geometry { Point }

// While the needle is moving, it comes down once in each tick.
pub const ticks_per_second = 5
pub const stitch_length = 10

// The machine reaches this far from the middle of the customer's lap. The tailor sits beyond it.
pub const reach_left = -250
pub const reach_right = 475
pub const reach_top = -335
pub const reach_bottom = 235

// No customer stays for this many seconds.
pub const longest_pause = 40

pub type Pause = Int where 0 <= it <= longest_pause

pub data Spot { x: Int, y: Int }

pub fn Spot.point(self) -> Point { Point(F64(@x), F64(@y)) }

// The needle waits above a stop for `pause` seconds, and then makes a stitch there.
pub data Stop { at: Spot, pause: Pause = 0 } where is_in_reach(at)

pub type Route = List<Stop>

// What the needle does in one tick.
pub data Step { at: Spot, is_down: Bool }

pub fn is_in_reach(spot: Spot) -> Bool {
  reach_left <= spot.x <= reach_right and reach_top <= spot.y <= reach_bottom
}

// The stop that's as near to (x, y) as the machine can get.
pub fn stop(x: Int, y: Int, pause: Pause = 0) -> Stop {
  Stop {
    at: Spot { x: x.clamp(reach_left, reach_right), y: y.clamp(reach_top, reach_bottom) },
    pause,
  }
}

// The fewest stitches that cover the distance. Even a stop that's on top of the last one takes one.
fn stitches_between(from: Spot, to: Spot) -> Int {
  claim result >= 1 and is_within(from, to, result * stitch_length)
  claim result == 1 or not is_within(from, to, (result - 1) * stitch_length)

  squared_distance = (to.x - from.x).pow(2) + (to.y - from.y).pow(2)
  var count = 1
  while (count * stitch_length).pow(2) < squared_distance { count += 1 }
  count
}

spec fn is_within(from: Spot, to: Spot, distance: Int) -> Bool {
  (across, down) = (to.x - from.x, to.y - from.y)
  across * across + down * down <= distance * distance
}

// The needle's step in each tick, from the first stop to the last.
pub fn steps_of(route: [Stop]) -> List<Step> {
  // It keeps to the times that the route's table shows, and does nothing after the last of them.
  spec visits = visits_of(route)
  claim result.size == sets_out(visits, route.size) + 1
  claim follows(result, route, visits, route.size)

  var steps = List<Step>()
  for index, next in route {
    invariant steps.size == sets_out(visits, index) + 1
    invariant follows(steps, route, visits, index)

    steps += steps_between(route[max(index - 1, 0)].at, next)
  }

  steps
}

fn steps_between(from: Spot, next: Stop) -> List<Step> {
  claim result.size == stitches_between(from, next.at) + next.pause * ticks_per_second
  claim every index, step in result {
    is_on_course(step, from, next, index + 1, stitches_between(from, next.at))
  }

  var steps = List<Step>()
  to = next.at
  count = stitches_between(from, to)
  for done in 1..count {
    invariant steps.size == done - 1

    at = Spot { x: partway(from.x, to.x, done, count), y: partway(from.y, to.y, done, count) }
    steps.push(Step { at, is_down: true })
  }

  steps.grow_by(next.pause * ticks_per_second, Step { at: to, is_down: false })
  steps.push(Step { at: to, is_down: true })
  steps
}

fn partway(from: Int, to: Int, done: Int, count: Int) -> Int {
  proved require count > 0
  claim is_partway(result, from, to, done, count)

  from + (to - from) * done / count
}

// The tick of the stitch at the stop before `index`. The first stop is reached at tick 0.
spec fn sets_out(visits: [Visit], index: Int) -> Int { visits.get(index - 1)?.leaves else -1 }

// Whether `steps` takes the needle to each of the route's first `count` stops in turn.
spec fn follows(steps: [Step], route: [Stop], visits: [Visit], count: Int) -> Bool {
  count <= route.size and count <= visits.size and every index in 0..count {
    start = sets_out(visits, index)
    from = route[max(index - 1, 0)].at
    every tick in start + 1..=visits[index].leaves {
      0 <= tick < steps.size
        and is_on_course(
          steps[tick],
          from,
          route[index],
          tick - start,
          visits[index].arrives - start,
        )
    }
  }
}

// `done` ticks after leaving `from`, the needle is sewing straight toward the next stop in `count`
// even stitches, or waiting above it for the whole pause, or making its stitch there.
spec fn is_on_course(step: Step, from: Spot, next: Stop, done: Int, count: Int) -> Bool {
  opaque

  if done < count {
    step.is_down
      and is_partway(step.at.x, from.x, next.at.x, done, count)
      and is_partway(step.at.y, from.y, next.at.y, done, count)
  } else {
    step.at == next.at and step.is_down == (done == count + next.pause * ticks_per_second)
  }
}

// Whether `at` is less than a unit away from the exact place that's `done / count` of the way.
spec fn is_partway(at: Int, from: Int, to: Int, done: Int, count: Int) -> Bool {
  opaque

  -count < (at - from) * count - (to - from) * done < count
}

// The ticks at which the needle gets to a stop, and at which its pause there is over.
pub data Visit { arrives: Int, leaves: Int }

// Whether the customer, who gets up at `last_tick`, is gone before this stop's stitch.
pub fn Visit.is_missed(self, last_tick: Int) -> Bool { @leaves >= last_tick }

// The player is told of a missed stop just when the route has a step that there's no time for.
pub proof fn a_cut_route_misses_a_stop(route: [Stop], last_tick: Size) {
  claim (steps_of(route).size > last_tick)
    == any visit in visits_of(route) { visit.is_missed(last_tick) }
}

pub fn visits_of(route: [Stop]) -> List<Visit> {
  // The needle starts at the first stop, makes a stitch a tick, and waits out each pause.
  claim result.size == route.size
  claim if result.first() is some(first) { first.arrives == 0 }
  claim every index in 1..route.size {
    result[index].arrives - result[index - 1].leaves
      == stitches_between(route[index - 1].at, route[index].at)
  }

  claim every index, visit in result {
    visit.leaves - visit.arrives == route[index].pause * ticks_per_second
  }

  var visits = List<Visit>()
  for index, next in route {
    arrives = if visits.last() is some(last) {
      last.leaves + stitches_between(route[index - 1].at, next.at)
    } else {
      0
    }

    visits.push(Visit { arrives, leaves: arrives + next.pause * ticks_per_second })
  }

  visits
}

pub fn seconds_at(tick: Int) -> F64 { F64(tick) / F64(ticks_per_second) }
