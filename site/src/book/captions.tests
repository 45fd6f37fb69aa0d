import ../route_helpers { scribbled_trials }
import ../rules/outcome { outcome_of }
import ../rules/route { Stop, stop }
import ./clerk { exercise }
import ./contents { Chapter }

fn caption(route: [Stop]) -> Text {
  caption_of(outcome_of(exercise.fitting, route), "Well done.")
}

const hip = stop(69, 8)
const knee = stop(162, 32)
const ankle = stop(142, 163)

expect caption(exercise.solution) == "Well done."
expect caption([hip, knee, ankle]) == "The customer has acquired a bicycle."
expect caption([ankle, knee, hip]) == "The customer has acquired a newspaper."

expect caption([stop(69, 8, pause: 2), knee, ankle])
  == "The customer has acquired a newspaper and a bicycle."

expect caption([hip, knee]) == "The customer is ventilated."
expect caption([]) == "The customer is ventilated."
expect caption([stop(0, -44)]) == "The customer will have to undress all at once."
expect caption([stop(-60, 0, pause: 14), stop(-54, 0)]) == "The customer has been made a skirt."
expect caption([stop(0, 20, pause: 14)]) == "The customer has been pleated."
expect caption([stop(430, 35)]) == "The bicycle is now part of Afi’s outfit."

expect listed(["a", "b", "c"]) == "a, b and c"
expect Thing.all.all(thing => (thing.kind == :loose) == (acquisition(thing).1 != ""))

// The things that these words speak of, by either of their names, in order.
fn things_in(words: Str) -> List<Thing> {
  Thing.all
    .filter(thing => thing.kind == :loose)
    .filter_map(thing => {
      at = words.lower_ascii().find_bytes(thing.title.lower_ascii())
        else try words.find_bytes(acquisition(thing).0)
      some((at, thing))
    })
    .sorted_by(it => it.0)
    .map(it => it.1)
}

test "whatever the route, the letters are for just what the caption names, in its order" (
  chapter: Chapter,
  seed: u32,
) {
  for trial in scribbled_trials(chapter, seed, 8) {
    expect named_by_caption(trial.result) == things_in(caption_of(trial.result, "Well done."))
  }
}

fn report(chapter: Chapter, route: [Stop]) -> List<Text> {
  faults_in(outcome_of(chapter.exercise.fitting, route)).map(fault => fault.words)
}

expect report(:bridegroom, [stop(-69, 8)])
  == ["A stitch joined the bouquet, the left leg and the top of the trousers."]

// The first pleat has a line, and so do the first held stitch and the first join of two titles.
fn ticks_with_a_line(outcome: Outcome) -> List<Int> {
  var first_ticks = Map<Text, Int>()
  for join in outcome.mishaps() {
    _ = first_ticks.get_or_insert("{join.first.title} to {join.second.title}", join.tick)
  }

  if outcome.pleat is some(stitch) { first_ticks["pleat"] = stitch.tick }
  if outcome.sewing.held.first() is some(held) { first_ticks["held"] = held.tick }
  List.filled_by(200, tick => tick).filter(tick => first_ticks.values().has(tick))
}

test "whatever the route, a stitch has one line at most, which names each of its things once" (
  chapter: Chapter,
  seed: u32,
) {
  for trial in scribbled_trials(chapter, seed, 8) {
    outcome = trial.result
    faults = faults_in(outcome)
    expect faults.map(fault => fault.tick) == ticks_with_a_line(outcome)
    for join in outcome.mishaps() {
      expect faults.any(
        it => it.words.contains(join.first.title) and it.words.contains(join.second.title)
      )
    }

    for stitch in outcome.sewing.stitches {
      words = faults.first_where(fault => fault.tick == stitch.tick)?.words else continue
      expect words.contains("folded double") == (outcome.pleat == stitch)
      if words == "A stitch caught a leg where it was folded double." { continue }

      // Afi's title and the goat's are parts of those of what they wear.
      for thing in Thing.all.filter(it => it is not :friend | :goat) {
        times = if stitch.through.any(it => it.title == thing.title) { 1 } else { 0 }
        expect words.split_text(thing.title).list().size - 1 == times
      }
    }
  }
}
