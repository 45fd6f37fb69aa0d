import ../route_helpers { plain_fitting }
import ../rules/outcome { Outcome, outcome_of }

fn sewn(puzzle: Puzzle, stops: [Stop]) -> Outcome {
  outcome_of(plain_fitting(puzzle.seams, puzzle.timetable), stops)
}

test "most puzzles have a clean answer as they're drawn, and an order that's filled" {
  puzzles = List.filled_by(60, index => draw_puzzle(index + 1, 0))
  expect puzzles.count(it => sewn(it, it.answer).is_clean()) > 30
  expect puzzles.count(it => sewn(it, it.order.route).delivers(it.order.things)) > 30
}
