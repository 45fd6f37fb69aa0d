// The words of the examiner's report: its faults, and its remarks on what he has acquired.
import ../rules/joins { Stitch, share_a_stitch }
import ../rules/outcome { Outcome }
import ../rules/things { Thing, belong_together, make_a_proper_seam }
import ./wording { listed }

table remark_on(thing: Thing) -> Str {
  :chair     => "He will never again have to stand on the bus."
  :newspaper => "It was the shop’s copy, and others were waiting for it."
  :bicycle   => "Afi will need it back by Thursday."
  :pagne     => "Afi is unhurt, and was going that way in any case."
  :football  => "He is expected to score on the way home."
  :flag      => "All corners must now be taken from wherever he is."
  :basket    => "He is advised to sit down with care."
  :fan       => "It works only while he is walking."
  :suitcase  => "It is not his, but it is no longer anyone else’s."
  :goat_coat => "The goat is attached only by its coat, and has no complaint."
  :trombone  => "It sounds a low B flat on stairs."
  :drum      => "He can now be heard from the Ghana border."
  :bouquet   => "Whoever catches it will get him as well."
  :cake      => "It serves eighty."
  else       => ""
}

pub fn remarks_on(outcome: Outcome) -> List<Text> {
  outcome.acquired().map(thing => "{remark_on(thing)}")
}

// A line of the report. It tells of one stitch's blunders, or of the stitches that were held back,
// which are no blunder.
pub data Fault { tick: Int, words: Text }

fn Fault.names(self, thing: Thing) -> Bool { @words.contains(thing.title) }

fn are_named_together(faults: [Fault], a: Thing, b: Thing) -> Bool {
  faults.any(fault => fault.names(a) and fault.names(b))
}

// Both pieces of a leg go by one title, which needn't be given twice.
fn titles_of(things: [Thing]) -> List<Text> {
  claim every thing in things { result.has(thing.title) }

  var titles = List<Text>()
  for thing in things {
    if not titles.has(thing.title) { titles.push(thing.title) }
  }

  titles
}

const fold = "caught a leg where it was folded double"

fn line_for(stitch: Stitch, is_pleat: Bool) -> Fault {
  claim every thing in stitch.through { result.words.contains(thing.title) }

  titles = titles_of(stitch.through)
  joined = if titles is [first, second] { "{first} to {second}" } else { listed(titles) }
  ending = if is_pleat { ", and {fold}." } else { "." }
  Fault { tick: stitch.tick, words: "A stitch joined {joined}{ending}" }
}

// The claims go by this, so that they don't share a slip in `are_named_together` or `Fault.names`.
spec fn share_a_line(faults: [Fault], a: Thing, b: Thing) -> Bool {
  any fault in faults {
    fault.words.contains(a.title) and fault.words.contains(b.title)
  }
}

// Whether any two things that are wrongly joined are named together on a line.
spec fn tell_every_wrong_join(faults: [Fault], stitches: [Stitch]) -> Bool {
  every a: Thing {
    every b: Thing {
      if share_a_stitch(stitches, a, b) and not make_a_proper_seam(a, b) {
        share_a_line(faults, a, b)
      }
    }
  }
}

// A line for each stitch that wrongly joins two things which no earlier line names together.
fn lines_about_joins(stitches: [Stitch], pleat_tick: Int?) -> List<Fault> {
  claim tell_every_wrong_join(result, stitches)

  var lines = List<Fault>()
  for index, stitch in stitches {
    invariant tell_every_wrong_join(lines, stitches[..index])

    is_news = stitch.through.any(
      a => stitch.through.any(
        b => a != b and not belong_together(a, b) and not are_named_together(lines, a, b)
      )
    )
    if is_news { lines.push(line_for(stitch, pleat_tick == stitch.tick)) }
  }

  lines
}

proof fn more_lines_tell_as_much(fewer: [Fault], more: [Fault], stitches: [Stitch]) {
  require tell_every_wrong_join(fewer, stitches)
  require every line in fewer { more.has(line) }
  claim tell_every_wrong_join(more, stitches)
}

// The moments that a student should look at again, in order, with one line at most for a stitch.
pub fn faults_in(outcome: Outcome) -> List<Fault> {
  claim tell_every_wrong_join(result, outcome.sewing.stitches)

  var faults = lines_about_joins(outcome.sewing.stitches, outcome.pleat?.tick)
  spec joined = faults
  if outcome.pleat is some(stitch) and not faults.any(fault => fault.tick == stitch.tick) {
    faults.push(Fault { tick: stitch.tick, words: "A stitch {fold}." })
  }

  if outcome.sewing.held.first() is some(first) {
    count = outcome.sewing.held.size.with_noun("stitch", "stitches")
    faults.push(Fault {
      tick: first.tick,
      words: "The tailor left out {count}, so as not to hurt anyone.",
    })
  }

  faults.sort_by(fault => fault.tick)
  proof more_lines_tell_as_much(joined, faults, outcome.sewing.stitches)
  faults
}
