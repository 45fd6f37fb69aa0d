import ../rules/fitting { Fitting }
import ../rules/outcome { outcome_of }
import ../rules/puppet { Outfit }

fn fitting_of(puzzle: Puzzle) -> Fitting {
  Fitting {
    outfit: Outfit {
      face: :plain_face,
      hat: none,
      has_patch: puzzle.seams.has(:patch),
      has_turn_up: puzzle.seams.has(:turn_up),
    },
    seams: puzzle.seams,
    timetable: puzzle.timetable,
  }
}

test "most puzzles have a clean answer as they're drawn, and an order that's filled" {
  puzzles = List.filled_by(60, index => draw_puzzle(index + 1, 0))
  expect puzzles.count(it => outcome_of(fitting_of(it), it.answer).is_clean()) > 30
  expect puzzles.count(it => outcome_of(fitting_of(it), it.order.route).delivers(it.order.things))
    > 30
}
