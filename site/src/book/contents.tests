import ../rules/route { stop }

test "a clean solution allows for an unsteady hand" {
  exercise = each(Chapter.all).exercise
  (right, down) = each((3, 3), (-3, 3), (3, -3), (-3, -3))
  shaky = exercise.solution.map(it => stop(it.at.x + right, it.at.y + down, pause: it.pause))
  expect outcome_of(exercise.fitting, shaky).is_clean()
}

test "the book's routes aren't clean without their pauses" {
  exercise = each(Chapter.all).exercise
  expect not outcome_of(exercise.fitting, exercise.solution.map(it => stop(it.at.x, it.at.y)))
    .is_clean()
}
