import ../book/captions { named_by_caption }
import ../book/contents { Chapter }
import ../route_helpers { each_customer, scribbled_trials }
import ../rules/departure { departure_at, leaving_time }
import ../rules/fitting { things_under }
import ../rules/outcome { outcome_of }
import ../rules/route { stop }

test "the letter for a chair that's mostly behind him points at a part that shows" {
  fitting = Chapter.clerk.exercise.fitting
  result = outcome_of(fitting, [stop(-187, -15, pause: 4), stop(96, 141)])
  scene = departure_at(leaving_time, fitting, result)
  expect things_under(last_callouts([:chair], scene)[0].tip, scene).first() == :chair
}

test "the letter for a chair that's sewn to his crossed ankle isn't on his trouser leg" {
  fitting = Chapter.traveller.exercise.fitting
  result = outcome_of(fitting, [stop(-36, -7), stop(-6, 95), stop(-81, -88)])
  scene = departure_at(leaving_time, fitting, result)
  callout = last_callouts([:chair], scene)[0]
  expect things_under(callout.at, scene).all(thing => thing == :chair)
  expect things_under(callout.tip, scene).first() == :chair
}

fn expect_to_point_at(named: [Thing], scene: [Layer], callouts: [Callout]) {
  expect callouts.filter_map(it => things_under(it.tip, scene).first()) == named
}

test "whatever the route, each thing that the caption names shows where its letter points" (
  chapter: Chapter,
  seed: u32,
) {
  for trial in scribbled_trials(chapter, seed, 4) {
    scene = departure_at(leaving_time, trial.fitting, trial.result)
    named = named_by_caption(trial.result)
    expect_to_point_at(named, scene, last_callouts(named, scene))
  }
}

test "at each moment of a plan, each prop shows where its letter points, even on a phone" {
  fitting = each_customer().fitting
  props = fitting.timetable.entries[0].moves.map(move => move.prop.thing)
  for tick in 0..=fitting.timetable.leaves_at * 5 {
    scene = fitting.scene_at(F64(tick) / 5.0, [])
    expect_to_point_at(props, scene, plan_callouts(props, scene))
    for callout in plan_callouts(props, scene) {
      expect -269.0 <= callout.at.x - radius and callout.at.x + radius <= 482.0
      expect -350.0 <= callout.at.y - radius and callout.at.y + radius <= 250.0
    }
  }
}

test "at each moment of a plan, no letter has its middle on a person or a thing" {
  fitting = each_customer().fitting
  props = fitting.timetable.entries[0].moves.map(move => move.prop.thing)
  for tick in 0..=fitting.timetable.leaves_at * 5 {
    scene = fitting.scene_at(F64(tick) / 5.0, [])
    for callout in plan_callouts(props, scene) {
      expect things_under(callout.at, scene) == []

      // The tailor and his machine aren't in the scene, and end here.
      expect callout.at.x > -225.0
    }
  }
}
