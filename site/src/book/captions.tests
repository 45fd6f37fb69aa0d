import ../route_helpers { scribbled_trials }
import ../rules/outcome { outcome_of }
import ../rules/route { Stop, stop }
import ./clerk { exercise }
import ./contents { Chapter }

fn caption(route: [Stop]) -> Text {
  caption_of(outcome_of(exercise.fitting, route), "Well done.")
}

const hip = stop(69, 8)
const knee = stop(162, 32)
const ankle = stop(142, 163)

expect caption(exercise.solution) == "Well done."
expect caption([hip, knee, ankle]) == "The customer has acquired a bicycle."
expect caption([ankle, knee, hip]) == "The customer has acquired a newspaper."

expect caption([stop(69, 8, pause: 2), knee, ankle])
  == "The customer has acquired a newspaper and a bicycle."

expect caption([hip, knee]) == "The customer is ventilated."
expect caption([]) == "The customer is ventilated."
expect caption([stop(0, -44)]) == "The customer will have to undress all at once."
expect caption([stop(-60, 0, pause: 14), stop(-54, 0)]) == "The customer has been made a skirt."
expect caption([stop(0, 20, pause: 14)]) == "The customer has been pleated."
expect caption([stop(430, 35)]) == "The bicycle is now part of Afi’s outfit."

expect Thing.all.all(thing => (thing.kind == :loose) == (acquisition(thing) != "something"))

// The things that these words speak of, by either of their names, in order.
fn things_in(words: Str) -> List<Thing> {
  Thing.all
    .filter(thing => thing.kind == :loose)
    .filter_map(thing => {
      at = words.lower_ascii().find_bytes(thing.title.lower_ascii())
        else try words.find_bytes(acquisition(thing))
      some((at, thing))
    })
    .sorted_by(it => it.0)
    .map(it => it.1)
}

test "whatever the route, the letters are for just what the caption names, in its order" (
  chapter: Chapter,
  seed: u32,
) {
  for trial in scribbled_trials(chapter, seed, 8) {
    expect named_by_caption(trial.result) == things_in(caption_of(trial.result, "Well done."))
  }
}
