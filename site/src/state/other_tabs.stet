// Keeps the open exercise's route the same in all of the browser's tabs.
import ./chalk
import ./plan
import ./treadle

pub fn catch_up() {
  shown = copy plan.stops
  plan.read_saved_route()

  // A drag or a sewing belongs to the route that it began with.
  if plan.stops != shown {
    treadle.unpick()
    chalk.put_down()
  }
}
