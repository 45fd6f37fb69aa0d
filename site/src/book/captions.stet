// The last figure's caption, and the things that it names.
import ../rules/joins { Join }
import ../rules/outcome { Outcome }
import ../rules/things { Thing }
import ./wording { capitalized, listed }

// What to call a thing that's been acquired.
table acquisition(thing: Thing) -> Str {
  :chair     => "a chair"
  :newspaper => "a newspaper"
  :bicycle   => "a bicycle"
  :pagne     => "a friend"
  :football  => "a football"
  :flag      => "a corner flag"
  :basket    => "a basket of eggs"
  :fan       => "a fan"
  :suitcase  => "a suitcase"
  :goat_coat => "a goat"
  :trombone  => "a trombone"
  :drum      => "a bass drum"
  :bouquet   => "a bouquet"
  :cake      => "a wedding cake"
  else       => "something"
}

pub fn acquisitions(acquired: [Thing]) -> Text {
  listed(acquired.map(thing => "{acquisition(thing)}"))
}

// The caption gives the most striking thing that happened. `praise` is the one for clean work.
pub fn caption_of(outcome: Outcome, praise: Str) -> Text {
  if outcome.is_clean() { return praise }
  acquired = outcome.acquired()
  if not acquired.is_empty() { return "The customer has acquired {acquisitions(acquired)}." }
  if outcome.has_one_leg() { return "The customer has been made a skirt." }
  if join_left_behind(outcome) is some(join) {
    return "{capitalized(join.first.title)} is now part of {join.second.title}."
  }

  if not outcome.wrong_joins().is_empty() {
    return "The customer will have to undress all at once."
  }

  if outcome.pleat is none {
    "The customer is ventilated."
  } else {
    "The customer has been pleated."
  }
}

// The first wrong join, if none of them involves the customer.
fn join_left_behind(outcome: Outcome) -> Join? {
  wrong_joins = outcome.wrong_joins()
  if wrong_joins.any(join => join.first.is_worn() or join.second.is_worn()) { return none }
  wrong_joins.first()
}

// The things that the last figure letters.
pub fn named_by_caption(outcome: Outcome) -> List<Thing> {
  join = join_left_behind(outcome) else return outcome.acquired()
  [join.first, join.second]
}
