import ../book/clerk
import ./departure { departure_at, leaving_time }
import ./outcome { outcome_of }
import ./route { steps_of, stop }

test "a crossed shin that's sewn to his lap stays on its thread, and spoils the work" {
  fitting = clerk.exercise.fitting
  stops = clerk.exercise.solution + [stop(120, 40), stop(60, 20)]
  result = outcome_of(fitting, stops)
  traces = traces_of(result.sewing, fitting, steps_of(stops))
  expect result.open_pins.is_empty() and not result.is_clean()
  expect stretched_thread(traces, departure_at(leaving_time, fitting, result)) != ""
}
