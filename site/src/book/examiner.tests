import ../route_helpers { scribbled_trials }
import ../rules/outcome { outcome_of }
import ../rules/route { Stop, stop }
import ./contents { Chapter }

expect Thing.all.all(thing => (thing.kind == :loose) == (remark_on(thing) != ""))

fn report(chapter: Chapter, route: [Stop]) -> List<Text> {
  faults_in(outcome_of(chapter.exercise.fitting, route)).map(fault => fault.words)
}

expect report(:bridegroom, [stop(-69, 8)])
  == ["A stitch joined the bouquet, the left leg and the top of the trousers."]

// The first pleat has a line, and so do the first held stitch and the first join of two titles.
fn ticks_with_a_line(outcome: Outcome) -> List<Int> {
  var first_ticks = Map<Text, Int>()
  for join in outcome.wrong_joins() {
    _ = first_ticks.get_or_insert("{join.first.title} to {join.second.title}", join.tick)
  }

  if outcome.pleat is some(stitch) { first_ticks["pleat"] = stitch.tick }
  if outcome.sewing.held.first() is some(held) { first_ticks["held"] = held.tick }
  List.filled_by(200, tick => tick).filter(tick => first_ticks.values().has(tick))
}

test "whatever the route, a stitch has one line at most, which names each of its things once" (
  chapter: Chapter,
  seed: u32,
) {
  for trial in scribbled_trials(chapter, seed, 8) {
    outcome = trial.result
    faults = faults_in(outcome)
    expect faults.map(fault => fault.tick) == ticks_with_a_line(outcome)
    for join in outcome.wrong_joins() {
      expect faults.any(
        it => it.words.contains(join.first.title) and it.words.contains(join.second.title)
      )
    }

    for stitch in outcome.sewing.stitches {
      words = faults.first_where(fault => fault.tick == stitch.tick)?.words else continue
      expect words.contains("folded double") == (outcome.pleat == stitch)
      if words == "A stitch caught a leg where it was folded double." { continue }

      // Afi's title and the goat's are parts of those of what they wear.
      for thing in Thing.all.filter(it => it is not :friend | :goat) {
        times = if stitch.through.any(it => it.title == thing.title) { 1 } else { 0 }
        expect words.split_text(thing.title).list().size - 1 == times
      }
    }
  }
}
