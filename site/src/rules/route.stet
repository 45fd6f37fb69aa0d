// The route that the player lays out, and where it puts the needle at each tick of the clock.
// It's all in whole numbers, so that it comes out the same on every machine.
import ../art/geometry { Point }

// While the needle is moving, it comes down once in each tick.
pub const ticks_per_second = 5
pub const stitch_length = 10

// The machine reaches this far from the middle of the customer's lap. The tailor sits beyond it.
pub const reach_left = -250
pub const reach_right = 475
pub const reach_top = -335
pub const reach_bottom = 235

// No customer stays for this many seconds.
pub const longest_pause = 40

pub type Pause = Int where 0 <= it <= longest_pause

pub data Spot { x: Int, y: Int }

pub fn Spot.point(self) -> Point { Point(F64(@x), F64(@y)) }

// The needle waits above a stop for `pause` seconds, and then makes a stitch there.
pub data Stop { at: Spot, pause: Pause = 0 } where is_in_reach(at)

pub type Route = List<Stop>

// What the needle does in one tick.
pub data Step { at: Spot, is_down: Bool }

pub fn is_in_reach(spot: Spot) -> Bool {
  reach_left <= spot.x <= reach_right and reach_top <= spot.y <= reach_bottom
}

// The stop that's as near to (x, y) as the machine can get.
pub fn stop(x: Int, y: Int, pause: Pause = 0) -> Stop {
  Stop {
    at: Spot { x: x.clamp(reach_left, reach_right), y: y.clamp(reach_top, reach_bottom) },
    pause,
  }
}

// The fewest stitches that cover the distance. Even a stop that's on top of the last one takes one.
fn stitches_between(from: Spot, to: Spot) -> Int {
  squared_distance = (to.x - from.x).pow(2) + (to.y - from.y).pow(2)
  var count = 1
  while (count * stitch_length).pow(2) < squared_distance { count += 1 }
  count
}

// The needle's step in each tick, from the first stop to the last.
pub fn steps_of(route: [Stop]) -> List<Step> {
  var steps = List<Step>()
  for index, next in route {
    (from, to) = (route[max(index - 1, 0)].at, next.at)
    count = stitches_between(from, to)
    for done in 1..count {
      x = from.x + (to.x - from.x) * done / count
      y = from.y + (to.y - from.y) * done / count
      steps.push(Step { at: Spot { x, y }, is_down: true })
    }

    steps.grow_by(next.pause * ticks_per_second, Step { at: to, is_down: false })
    steps.push(Step { at: to, is_down: true })
  }

  steps
}

// The ticks at which the needle gets to a stop, and at which its pause there is over.
pub data Visit { arrives: Int, leaves: Int }

pub fn visits_of(route: [Stop]) -> List<Visit> {
  var visits = List<Visit>()
  for index, next in route {
    arrives = if visits.last() is some(last) {
      last.leaves + stitches_between(route[index - 1].at, next.at)
    } else {
      0
    }

    visits.push(Visit { arrives, leaves: arrives + next.pause * ticks_per_second })
  }

  visits
}

pub fn seconds_at(tick: Int) -> F64 { F64(tick) / F64(ticks_per_second) }
