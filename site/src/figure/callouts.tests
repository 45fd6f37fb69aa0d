import ../book/contents { Chapter }
import ../rules/departure { departure_at, leaving_time }
import ../rules/fitting { things_under }
import ../rules/outcome { outcome_of }
import ../rules/route { stop }

test "the letter for a chair that's mostly behind him points at a part that shows" {
  fitting = Chapter.clerk.exercise.fitting
  result = outcome_of(fitting, [stop(-187, -15, pause: 4), stop(96, 141)])
  scene = departure_at(leaving_time, fitting, result)
  expect things_under(callouts_for([:chair], scene)[0].tip, scene).first() == :chair
}
