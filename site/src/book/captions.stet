// What the book says about an outcome.
import ../rules/joins { Join, Stitch, share_a_stitch }
import ../rules/outcome { Outcome }
import ../rules/things { Thing, belong_together, make_a_proper_seam }

// What to call a thing that's been acquired, and a remark to follow.
table acquisition(thing: Thing) -> (Str, Str) {
  :chair     => ("a chair", "He will never again have to stand on the bus.")
  :newspaper => ("a newspaper", "It was the shop’s copy, and others were waiting for it.")
  :bicycle   => ("a bicycle", "Afi will need it back by Thursday.")
  :pagne     => ("a friend", "Afi is unhurt, and was going that way in any case.")
  :football  => ("a football", "He is expected to score on the way home.")
  :flag      => ("a corner flag", "All corners must now be taken from wherever he is.")
  :basket    => ("a basket of eggs", "He is advised to sit down with care.")
  :fan       => ("a fan", "It works only while he is walking.")
  :suitcase  => ("a suitcase", "It is not his, but it is no longer anyone else’s.")
  :goat_coat => ("a goat", "The goat is attached only by its coat, and has no complaint.")
  :trombone  => ("a trombone", "It sounds a low B flat on stairs.")
  :drum      => ("a bass drum", "He can now be heard from the Ghana border.")
  :bouquet   => ("a bouquet", "Whoever catches it will get him as well.")
  :cake      => ("a wedding cake", "It serves eighty.")
  else       => ("something", "")
}

pub fn listed(words: [Text]) -> Text {
  claim every word in words { result.contains(word) }

  last = words.last() else return ""
  if words.size == 1 { last } else { "{words[..words.size - 1].join(", ")} and {last}" }
}

pub fn acquisitions(acquired: [Thing]) -> Text {
  listed(acquired.map(thing => "{acquisition(thing).0}"))
}

fn capitalized(words: Str) -> Text {
  first = words.first_bytes(1)
  first.upper_ascii() + (words.strip_prefix(first) else "")
}

// The caption gives the most striking thing that happened. `praise` is the one for clean work.
pub fn caption_of(outcome: Outcome, praise: Str) -> Text {
  if outcome.is_clean() { return praise }
  acquired = outcome.acquired()
  if not acquired.is_empty() { return "The customer has acquired {acquisitions(acquired)}." }
  if outcome.has_one_leg() { return "The customer has been made a skirt." }
  if join_left_behind(outcome) is some(join) {
    return "{capitalized(join.first.title)} is now part of {join.second.title}."
  }

  if not outcome.mishaps().is_empty() { return "The customer will have to undress all at once." }
  if outcome.pleat is none {
    "The customer is ventilated."
  } else {
    "The customer has been pleated."
  }
}

// The first wrong join, if none of them involves the customer.
fn join_left_behind(outcome: Outcome) -> Join? {
  mishaps = outcome.mishaps()
  if mishaps.any(join => join.first.is_worn() or join.second.is_worn()) { return none }
  mishaps.first()
}

// The things that the last figure letters.
pub fn named_by_caption(outcome: Outcome) -> List<Thing> {
  join = join_left_behind(outcome) else return outcome.acquired()
  [join.first, join.second]
}

pub fn remarks_on(outcome: Outcome) -> List<Text> {
  outcome.acquired().map(thing => "{acquisition(thing).1}")
}

pub data Fault { tick: Int, words: Text }

fn Fault.names(self, thing: Thing) -> Bool { @words.contains(thing.title) }

fn are_named_together(faults: [Fault], a: Thing, b: Thing) -> Bool {
  faults.any(fault => fault.names(a) and fault.names(b))
}

// Both pieces of a leg go by one title, which needn't be given twice.
fn titles_of(things: [Thing]) -> List<Text> {
  claim every thing in things { result.has(thing.title) }

  var titles = List<Text>()
  for thing in things {
    if not titles.has(thing.title) { titles.push(thing.title) }
  }

  titles
}

const fold = "caught a leg where it was folded double"

fn line_for(stitch: Stitch, is_pleat: Bool) -> Fault {
  claim every thing in stitch.through { result.names(thing) }

  titles = titles_of(stitch.through)
  joined = if titles is [first, second] { "{first} to {second}" } else { listed(titles) }
  ending = if is_pleat { ", and {fold}." } else { "." }
  Fault { tick: stitch.tick, words: "A stitch joined {joined}{ending}" }
}

// Whether any two things that are wrongly joined are named together on a line.
spec fn tell_every_mishap(faults: [Fault], stitches: [Stitch]) -> Bool {
  every a: Thing {
    every b: Thing {
      if share_a_stitch(stitches, a, b) and not make_a_proper_seam(a, b) {
        are_named_together(faults, a, b)
      }
    }
  }
}

// A line for each stitch that wrongly joins two things which no earlier line names together.
fn lines_about_joins(stitches: [Stitch], pleat_tick: Int?) -> List<Fault> {
  claim tell_every_mishap(result, stitches)

  var lines = List<Fault>()
  for index, stitch in stitches {
    invariant tell_every_mishap(lines, stitches[..index])

    is_news = stitch.through.any(
      a => stitch.through.any(
        b => a != b and not belong_together(a, b) and not are_named_together(lines, a, b)
      )
    )
    if is_news { lines.push(line_for(stitch, pleat_tick == stitch.tick)) }
  }

  lines
}

proof fn more_lines_tell_as_much(fewer: [Fault], more: [Fault], stitches: [Stitch]) {
  require tell_every_mishap(fewer, stitches)
  require every line in fewer { more.has(line) }
  claim tell_every_mishap(more, stitches)
}

// The moments that a student should look at again, in order, with one line at most for a stitch.
pub fn faults_in(outcome: Outcome) -> List<Fault> {
  claim tell_every_mishap(result, outcome.sewing.stitches)

  var faults = lines_about_joins(outcome.sewing.stitches, outcome.pleat?.tick)
  spec joined = faults
  if outcome.pleat is some(stitch) and not faults.any(fault => fault.tick == stitch.tick) {
    faults.push(Fault { tick: stitch.tick, words: "A stitch {fold}." })
  }

  if outcome.sewing.held.first() is some(first) {
    count = outcome.sewing.held.size.with_noun("stitch", "stitches")
    faults.push(Fault {
      tick: first.tick,
      words: "The tailor left out {count}, so as not to hurt anyone.",
    })
  }

  faults.sort_by(fault => fault.tick)
  proof more_lines_tell_as_much(joined, faults, outcome.sewing.stitches)
  faults
}
