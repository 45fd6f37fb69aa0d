// What the book says about an outcome.
import ../rules/joins { Join }
import ../rules/outcome { Outcome }
import ../rules/things { Thing }

// What to call a thing that's been acquired, and a remark to follow.
table acquisition(thing: Thing) -> (Str, Str) {
  :chair     => ("a chair", "He will never again have to stand on the bus.")
  :newspaper => ("a newspaper", "It was the shop’s copy, and others were waiting for it.")
  :bicycle   => ("a bicycle", "Afi will need it back by Thursday.")
  :pagne     => ("a friend", "Afi is unhurt, and was going that way in any case.")
  :football  => ("a football", "His record as a goalkeeper is expected to improve.")
  :flag      => ("a corner flag", "All corners must now be taken from wherever he is.")
  :basket    => ("a basket of eggs", "He is advised to sit down with care.")
  :fan       => ("a fan", "It works only while he is walking.")
  :suitcase  => ("a suitcase", "It is not his, but it is no longer anyone else’s.")
  :goat_coat => ("a goat", "The goat is attached only by its coat, and has no complaint.")
  :trombone  => ("a trombone", "It sounds a low B flat on stairs.")
  :drum      => ("a bass drum", "He can now be heard from the Ghana border.")
  :bouquet   => ("a bouquet", "Whoever catches it will get the groom as well.")
  :cake      => ("a wedding cake", "It serves eighty.")
  else       => ("something", "")
}

fn listed(words: [Text]) -> Text {
  last = words.last() else return ""
  if words.size == 1 { last } else { "{words[..words.size - 1].join(", ")} and {last}" }
}

pub fn acquisitions(acquired: [Thing]) -> Text {
  listed(acquired.map(thing => "{acquisition(thing).0}"))
}

fn capitalized(words: Str) -> Text {
  first = words.first_bytes(1)
  first.upper_ascii() + (words.strip_prefix(first) else "")
}

// The caption gives the most striking thing that happened. `praise` is the one for clean work.
pub fn caption_of(outcome: Outcome, praise: Str) -> Text {
  if outcome.is_clean() { return praise }
  acquired = outcome.acquired()
  if not acquired.is_empty() { return "The customer has acquired {acquisitions(acquired)}." }
  if outcome.has_one_leg() { return "The customer has been made a skirt." }
  if join_left_behind(outcome) is some(join) {
    return "{capitalized(join.first.title)} is now part of {join.second.title}."
  }

  if not outcome.mishaps().is_empty() { return "The customer will have to undress all at once." }
  if outcome.pleat is none {
    "The customer is ventilated."
  } else {
    "The customer has been pleated."
  }
}

// The first wrong join, if none of them involves the customer.
fn join_left_behind(outcome: Outcome) -> Join? {
  mishaps = outcome.mishaps()
  if mishaps.any(join => join.first.is_worn() or join.second.is_worn()) { return none }
  mishaps.first()
}

// The things that the last figure letters.
pub fn named_by_caption(outcome: Outcome) -> List<Thing> {
  join = join_left_behind(outcome) else return outcome.acquired()
  [join.first, join.second]
}

pub fn remarks_on(outcome: Outcome) -> List<Text> {
  outcome.acquired().map(thing => "{acquisition(thing).1}")
}

pub data Fault { tick: Int, words: Text }

// The moments that a student should look at again, in order.
pub fn faults_in(outcome: Outcome) -> List<Fault> {
  var faults = List<Fault>()
  for join in outcome.mishaps() {
    words = "A stitch joined {join.first.title} to {join.second.title}."

    // Both pieces of a leg go by one name, and needn't be reported twice.
    if not faults.any(fault => fault.words == words) {
      faults.push(Fault { tick: join.tick, words })
    }
  }

  if outcome.pleat is some(stitch) {
    faults.push(Fault {
      tick: stitch.tick,
      words: "A stitch caught a leg where it was folded double.",
    })
  }

  if outcome.sewing.held.first() is some(first) {
    count = outcome.sewing.held.size.with_noun("stitch", "stitches")
    faults.push(Fault {
      tick: first.tick,
      words: "The tailor left out {count}, so as not to hurt anyone.",
    })
  }

  faults.sorted_by(fault => fault.tick)
}
