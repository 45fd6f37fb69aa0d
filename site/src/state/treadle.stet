// Playing back the sewing. The outcome is already settled by the route, and this only reveals it.
import ../book/customers { Customer }
import ../rules/departure { leaving_time }
import ../rules/route { Route, seconds_at, ticks_per_second }
import ./notebook
import ./plan

// The arm takes this long to carry the needle to the first stop, and to bring it back.
pub const reaching_time = 1.0

// The show runs faster than the timetable, and faster still once the needle has finished.
const sewing_speed = 1.6
const idle_speed = 5.0

// The second of the timetable that's being shown, or none while the route is being planned.
pub var clock: F64? = none
var last_sewn: (Customer, Route)? = none

// What went wrong is marked on the plan only once it has been seen, and until the route changes.
pub live is_tried = @last_sewn == (plan.customer, plan.stops)

pub live leaves_at = seconds_at(plan.last_tick)
pub live needle_stops_at = seconds_at(min(plan.steps.size, plan.last_tick))

pub live tick = @clock.map(
  seconds => (seconds * F64(ticks_per_second)).floor().to_int_clamped(-1, plan.last_tick)
)

pub live has_risen = @clock is some(seconds) and seconds >= @leaves_at
pub live is_over = @clock is some(seconds) and seconds >= @leaves_at + leaving_time
pub live is_running = @clock is not none and not @is_over

task play {
  run while @is_running

  var last_frame = await Window.next_frame()
  loop {
    now = await Window.next_frame()

    // A hidden tab gets no frames, and shouldn't miss the show.
    advance(min(now - last_frame, 250.0) / 1000.0)
    last_frame = now
  }
}

fn advance(elapsed: F64) {
  seconds = @clock else return
  @clock = seconds + elapsed * speed_at(seconds)
  if @is_over { finish() }
}

fn speed_at(seconds: F64) -> F64 {
  if @has_risen { return 1.0 }
  if seconds < @needle_stops_at + reaching_time { sewing_speed } else { idle_speed }
}

pub fn press() {
  if not plan.stops.is_empty() { @clock = -reaching_time }
}

pub fn finish() {
  @clock = @leaves_at + leaving_time
  @last_sewn = (plan.customer, plan.stops)
  if plan.is_borrowed { return }
  notebook.note_marks(plan.customer, plan.result.is_clean(), plan.is_order_filled)
}

pub fn unpick() { @clock = none }
