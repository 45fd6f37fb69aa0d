import random
import ../book/clerk
import ../book/contents { Chapter }
import ../book/examiner { faults_in }
import ../route_helpers { Trial, scribbles, trials, with_a_walk_in }
import ./departure { departure_at, leaving_time }
import ./outcome { outcome_of }
import ./route { Route, steps_of, stop }

test "a crossed shin that's sewn to his lap stays on its thread, and spoils the work" {
  fitting = clerk.exercise.fitting
  stops = clerk.exercise.solution + [stop(120, 40), stop(60, 20)]
  result = outcome_of(fitting, stops)
  traces = traces_of(result.sewing, fitting, steps_of(stops))
  expect result.open_pins.is_empty() and not result.is_clean()
  expect stretched_thread(traces, departure_at(leaving_time, fitting, result)) != ""
}

// Cloth bends at a hip or a knee, so two holes in the trousers are together if they're this near.
// The crook of a raised knee, which the book's own answers pass through, parts them by up to 115.
const bend = 120.0

// A few stitches somewhere in his lap, for each second of the visit.
fn jabs(fitting: Fitting, seed: u32) -> List<Route> {
  var dice = random.new(seed), routes = List<Route>()
  for second in 0..fitting.timetable.leaves_at {
    (x, y) = (dice.below(300) - 150, dice.below(100) - 50)
    routes.push([stop(x, y, pause: second), stop(x + dice.below(80) - 40, y)])
  }

  routes
}

fn ends_of(stitch: Trace, scene: [Layer]) -> List<(Point, Bool)> {
  stitch.holes.map(
    hole => (scene[hole.layer].frame.place(hole.at), scene[hole.layer].thing.is_trousers())
  )
}

fn expect_to_hang_together(stitch: Trace, scene: [Layer]) {
  thread = stretched_thread([stitch], scene)
  ends = ends_of(stitch, scene)
  var reached = ends[..min(ends.size, 1)].list()
  for _ in ends {
    reached = ends.filter(
      ((to, is_cloth)) => reached.any(
        ((from, was_cloth)) => (to - from).length()
            <= (if is_cloth and was_cloth { bend } else { 5.0 })
          or thread.contains("M {from.svg()} L {to.svg()} ")
          or thread.contains("M {to.svg()} L {from.svg()} ")
      )
    )
  }

  expect reached.size == ends.size
}

test "whatever the route, each stitch's holes stay together as he leaves, or on its thread" (
  chapter: Chapter,
  seed: u32,
) {
  for trial in trials(
    chapter,
    seed,
    it => jabs(it.fitting, seed) + scribbles(it.fitting, seed, 1),
  ) {
    Trial { fitting, stops, result } = trial
    traces = traces_of(result.sewing, fitting, steps_of(stops))
    for seconds in [0.6, leaving_time] {
      scene = departure_at(seconds, fitting, result)
      for stitch in traces { expect_to_hang_together(stitch, scene) }
    }
  }
}

test "whatever the route, a stitch in one leg is at fault just if he can't stand up in it" (
  chapter: Chapter,
  seed: u32,
) {
  for customer in with_a_walk_in(chapter, seed) {
    fitting = customer.fitting
    upright = departure_at(leaving_time, fitting, outcome_of(fitting, customer.solution))
    for stops in jabs(fitting, seed) {
      result = outcome_of(fitting, stops)
      if not result.wrong_joins().is_empty() { continue }
      strained = traces_of(result.sewing, fitting, steps_of(stops)).filter(stitch => {
        ends = ends_of(stitch, upright)
        ends.any(from => ends.any(to => (to.0 - from.0).length() > bend))
      })

      faults = faults_in(result).filter(fault => fault.words.starts_with("A stitch"))
      expect faults.first()?.tick == strained.first()?.tick
    }
  }
}
