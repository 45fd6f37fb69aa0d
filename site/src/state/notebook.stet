// The student's notebook, which the browser keeps between visits.
import json { Json }
import storage
import ../book/contents { Chapter }
import ../book/customers { Customer, customer_with_id }
import ../queue/walk_ins { QueueNumber, queue_length }
import ../rules/notation { read_route, write_route }
import ../rules/route { Route, Stop }
import ./turning

pub data Work { route: Text = "", is_passed: Bool = false, is_delivered: Bool = false }
Work is Json

live pages = storage.slot(
  "trousers.work",
  Map<Text, Work>(),
  on.outside_change: turning.catch_up_with_other_tabs(),
)

live bookmark = storage.slot("trousers.bookmark", "")
live queue_mark = storage.slot("trousers.walk_in", 1)

// A tab that's frozen in the background doesn't hear the others save.
task read_on_return {
  loop {
    await Window.wait_for(["visibilitychange"])
    @pages.read_again()
  }
}

pub fn work_on(customer: Customer) -> Work { @pages.value.get(customer.id()) else Work {} }

// The work on each walk-in, from number 1.
pub fn queue_work() -> List<Work> {
  List.filled_by(queue_length, index => work_on(:walk_in(index + 1)))
}

pub fn route_for(customer: Customer) -> Route { read_route(work_on(customer).route) else [] }

pub fn last_customer() -> Customer {
  customer_with_id(@bookmark.value) else :booked(Chapter.all[0])
}

pub fn last_walk_in() -> QueueNumber { QueueNumber.of(@queue_mark.value) else 1 }

// The walk-in who's being left was open last, even if another tab has opened one since he was.
pub fn note_turn(from: Customer, to: Customer) {
  @bookmark.set(to.id())
  for customer in [from, to] {
    if customer is :walk_in(number) { @queue_mark.set(number) }
  }
}

pub fn note_route(customer: Customer, stops: [Stop]) {
  @pages.change(it => it.get_or_insert(customer.id(), Work {}).route = write_route(stops))
}

// A mark that's been earned isn't lost by trying something else afterward.
pub fn note_marks(customer: Customer, is_clean: Bool, is_delivered: Bool) {
  @pages.change(it => {
    edit work = it.get_or_insert(customer.id(), Work {})
    if is_clean { work.is_passed = true }
    if is_delivered { work.is_delivered = true }
  })
}
