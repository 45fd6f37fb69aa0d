// Turning the page, and every other way to stop the machine.
//
// A sewing and a drag both belong to the route that they began with, so neither may outlast it.
// Where a function here leaves one of them alone, it says why that's safe.
import ../book/customers { Customer }
import ../queue/turns { next_waiting }
import ../rules/route { Route }
import ./chalk
import ./notebook
import ./plan
import ./scrolling
import ./treadle

fn leave_the_route() {
  treadle.unpick()
  chalk.put_down()
}

pub fn turn_to(customer: Customer) {
  if customer == plan.customer { return }
  leave_the_route()
  plan.open(customer)
}

// The walk-in whom the queue opens at.
fn way_into_queue() -> Customer { :walk_in(notebook.last_walk_in()) }

pub fn turn_to_walk_ins() {
  if plan.customer is :booked(_) { turn_to(way_into_queue()) }
}

// This is none once every walk-in has been served.
pub fn next_customer() -> Customer? {
  match plan.customer {
    :booked(chapter) => chapter.next().map(next => Customer.booked(next)) else way_into_queue()
    :walk_in(number) =>
      Customer.walk_in(try next_waiting(number, notebook.queue_work().map(work => work.is_passed)))
  }
}

pub fn call_in(next: Customer) {
  turn_to(next)
  scrolling.show_customer()
}

// A link is followed only as the page loads, when there's no sewing or drag yet. It opens even the
// customer who's open already, so that the notebook has him as the last.
pub fn follow_link(customer: Customer, theirs: Route) {
  plan.open(customer)
  if not theirs.is_empty() {
    plan.borrow_route(theirs)
    treadle.press()
  }
}

// Keeps the open customer's route the same in all of the browser's tabs.
pub fn catch_up_with_other_tabs() {
  shown = copy plan.stops
  plan.read_saved_route()
  if plan.stops != shown { leave_the_route() }
}

// There's no drag to drop, since the figure drops its own when the button takes the focus from it.
pub fn copy_answer() {
  treadle.unpick()
  plan.adopt_answer()
}

// Goes back to planning, with the figure at this moment. The route stays, so a drag can go on.
pub fn inspect(tick: Int) {
  treadle.unpick()
  plan.show_tick(tick)
}

// One button leads from planning to sewing, to the result, and back.
pub fn go_on() {
  chalk.put_down()
  if treadle.is_over {
    treadle.unpick()
  } else if treadle.is_running {
    treadle.finish()
  } else {
    // The route's table is about to be disabled. If it kept the focus, a key could be heard twice.
    Window.focus("treadle")
    treadle.press()
  }
}
