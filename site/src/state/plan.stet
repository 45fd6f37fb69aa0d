// The customer who's open, the route that's being laid out, and the moment that the figure shows.
import extra/undo
import ../book/customers { Customer }
import ../rules/drafting { with_stop_after }
import ../rules/mirroring { with_other_leg }
import ../rules/route { Route, Stop, longest_pause, steps_of, stop, ticks_per_second, visits_of }
import ../rules/outcome { outcome_of }
import ../rules/slate { Slate }
import ./notebook

pub var customer = notebook.last_customer()
pub var tick = 0
var slate = Slate(notebook.route_for(notebook.last_customer()))
pub var history = undo.History<Slate>.new()
pub var selected: Int? = none

pub live stops = @slate.shown()
pub live is_borrowed = @slate.borrowed is not none
pub live exercise = @customer.exercise()
pub live last_tick = @exercise.fitting.timetable.leaves_at * ticks_per_second
pub live steps = steps_of(@stops)
pub live visits = visits_of(@stops)
pub live needle = @steps.get(@tick)?.at.point()
pub live result = outcome_of(@exercise.fitting, @stops)
pub live is_order_filled = @result.delivers(@exercise.special_order)
pub live props = @exercise.fitting.timetable.entries[0].moves.map(move => move.prop.thing)
pub live scene = @result.sewing.scene_met_at(@tick, @exercise.fitting)

// Any change is made to the route that's saved, so it can't erase work that isn't on the screen.
tested claim @slate.own == notebook.route_for(@customer)

pub fn open(wanted: Customer) {
  notebook.note_turn(@customer, wanted)
  @customer = wanted
  @slate = Slate(notebook.route_for(wanted))
  @history.clear()
  @selected = none
  @tick = 0
}

// Shows someone else's route. It isn't saved until it's changed, and Undo brings back one's own.
pub fn borrow_route(theirs: Route) { @history.change(edit @slate, it => it.borrow(theirs)) }

// Takes up a route that another tab has saved. The history goes, or Undo would erase that work.
pub fn read_saved_route() {
  (saved, borrowed) = (notebook.route_for(@customer), copy @slate.borrowed)
  if saved == @slate.own { return }
  @slate = Slate(saved)
  @history.clear()
  @selected = none
  if borrowed is some(theirs) { borrow_route(theirs) }
}

pub fn show_tick(wanted: Int) { @tick = wanted.clamp(0, @last_tick) }

// Selects the nearest stop that there is to `index`, and shows the needle about to leave it.
pub fn select(index: Int) {
  @selected = if @stops.is_empty() { none } else { index.clamp(0, @stops.size - 1) }
  show_tick(if @selected is some(at) { @visits[at].leaves } else { 0 })
}

fn settle(selecting: Int) {
  select(selecting)
  notebook.note_route(@customer, @slate.own)
}

// Changes the route, as one step that can be undone.
pub fn set_route(next: Route, selecting: Int) {
  @history.change(edit @slate, it => it.redraw(next))
  settle(selecting)
}

// The book's answer becomes one's own, even if a friend's link has just shown the same route.
pub fn adopt_answer() {
  answer = Slate(@exercise.solution)
  @history.change(edit @slate, it => it = copy answer)
  settle(0)
}

pub fn add_stop(added: Stop) { set_route(@stops + [added], @stops.size) }

pub fn can_add_after(index: Int) -> Bool { index < @stops.size - 1 }

pub fn add_stop_after(index: Int) {
  if can_add_after(index) { set_route(with_stop_after(@stops, index), index + 1) }
}

pub fn can_add_other_leg() -> Bool { with_other_leg(@stops) is not none }

pub fn add_other_leg() {
  if with_other_leg(@stops) is some(both) { set_route(both, @stops.size) }
}

pub fn remove_stop(index: Int) {
  if index < @stops.size { set_route(@stops[..index] + @stops[index + 1..], index - 1) }
}

pub fn adjust_stop(index: Int, right: Int = 0, down: Int = 0, seconds: Int = 0) {
  before = @stops.get(index) else return
  var next = copy @stops
  next[index] = stop(
    before.at.x + right,
    before.at.y + down,
    pause: (before.pause + seconds).clamp(0, longest_pause),
  )
  set_route(next, index)
}

pub fn undo_change() {
  if @history.undo(edit @slate) { settle(@stops.size) }
}

pub fn redo_change() {
  if @history.redo(edit @slate) { settle(@stops.size) }
}
