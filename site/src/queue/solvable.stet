// The build sews each walk-in's two routes, by the same code that sews the player's. That takes a
// while, so the page doesn't import this.
import ../rules/outcome { outcome_of }
import ./walk_ins { QueueNumber, queue_length, walk_in }

fn is_solved(number: QueueNumber) -> Bool {
  customer = walk_in(number)
  outcome_of(customer.fitting, customer.solution).is_clean()
    and not customer.special_order.is_empty()
    and outcome_of(customer.fitting, customer.special_solution).delivers(customer.special_order)
}

// The whole queue is more work than one constant is allowed, so it's sewn in eight parts.
fn solved_in(part: Int) -> Int {
  List.filled_by(queue_length, index => index + 1).count(it => it % 8 == part and is_solved(it))
}

const first = solved_in(0)
const second = solved_in(1)
const third = solved_in(2)
const fourth = solved_in(3)
const fifth = solved_in(4)
const sixth = solved_in(5)
const seventh = solved_in(6)
const eighth = solved_in(7)

// Every walk-in has a clean solution, and an order of at least one thing that can be filled.
claim first + second + third + fourth + fifth + sixth + seventh + eighth == 365
