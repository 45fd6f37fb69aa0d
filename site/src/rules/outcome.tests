import ../book/bridegroom
import ../book/clerk
import ../book/traveller
import ./route { stop }

test "an order isn't filled by more than was asked for, or less, or with the seams open" {
  both = outcome_of(clerk.exercise.fitting, clerk.exercise.special_solution)
  expect both.delivers([:bicycle, :newspaper])
  expect not both.delivers([:bicycle]) and not both.delivers([:bicycle, :chair])
  unfinished = outcome_of(clerk.exercise.fitting, clerk.exercise.special_solution[..2])
  expect unfinished.acquired() == [:newspaper] and not unfinished.delivers([:newspaper])
}

test "a shoe that's sewn to its trouser leg spoils work that's otherwise clean" {
  exercise = traveller.exercise
  var stops = copy exercise.solution
  (shoe, index, x) = each((Thing.left_shoe, 2, -139), (Thing.right_shoe, 6, 139))
  stops.insert(index, stop(x, 181))
  result = outcome_of(exercise.fitting, stops)
  expect result.open_pins.is_empty() and result.acquired().is_empty() and not result.is_clean()
  expect result.wrong_joins().map(join => join.second) == [shoe, shoe]
}

test "a thing that's caught in the last second still leaves with him" {
  result = outcome_of(bridegroom.exercise.fitting, [stop(-100, 48, pause: 27)])
  expect result.acquired() == [:chair]
}
