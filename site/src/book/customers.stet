// Anyone whom the page can be open at: the customer of an exercise, or a walk-in.
import ../queue/walk_ins { QueueNumber, walk_in }
import ./contents { Chapter }
import ./staging { Exercise }

pub type Customer = booked(Chapter) | walk_in(QueueNumber)

pub fn Customer.exercise(self) -> Exercise {
  match self {
    :booked(chapter) => chapter.exercise
    :walk_in(number) => walk_in(number)
  }
}

pub fn Customer.heading(self) -> Text {
  match self {
    :booked(chapter) => "Exercise {chapter.number()}"
    :walk_in(number) => "Walk-in {number}"
  }
}

// His place in the whole book, by which his figures are numbered.
pub fn Customer.place(self) -> Int {
  match self {
    :booked(chapter) => chapter.number()
    :walk_in(number) => Chapter.all.size + number
  }
}

// What he's called in links and in saved work.
pub fn Customer.id(self) -> Text {
  match self {
    :booked(chapter) => chapter.name
    :walk_in(number) => "walk_in_{number}"
  }
}

pub fn customer_with_id(id: Str) -> Customer? {
  if Chapter.from_name(id) is some(chapter) { return Customer.booked(chapter) }
  customer = Customer.walk_in(try read_number(try id.strip_prefix("walk_in_")))
  if customer.id() == id { customer } else { none }
}

pub fn read_number(text: Str) -> QueueNumber? { QueueNumber.of(try text.trim().parse_digits(10)) }

test "each customer's id names him, and so nobody else" {
  customer = each(
    Chapter.all.map(it => Customer.booked(it))
      + List.filled_by(365, index => Customer.walk_in(index + 1))
  )
  expect customer_with_id(customer.id()) == customer
}

expect ["0", "366", "-1", "+1", "07", " 7", "2.5", ""].all(
  it => customer_with_id("walk_in_{it}") is none
)
