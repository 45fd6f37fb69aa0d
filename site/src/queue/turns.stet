// Whose turn it is in the queue.
import ./walk_ins { QueueNumber, queue_length }

// The first walk-in after `current` who is still waiting, going round from the last to the first.
// `is_served` starts at number 1.
pub fn next_waiting(current: QueueNumber, is_served: [Bool]) -> QueueNumber? {
  require is_served.size == queue_length

  // The player is congratulated just when nobody is left, and is never sent back to a served man.
  claim (result is none) == every served in is_served { served }
  claim if result is some(next) { not is_served[next - 1] }

  // Nobody who is waiting is passed over.
  claim if result is some(next) {
    every index, served in is_served {
      served or places_behind(current, index + 1) >= places_behind(current, next)
    }
  }

  for number in current + 1..=queue_length {
    if not is_served[number - 1] { return number }
  }

  (try is_served.find(false)) + 1
}

spec fn places_behind(current: Int, other: Int) -> Int {
  if other > current { other - current } else { other + queue_length - current }
}
