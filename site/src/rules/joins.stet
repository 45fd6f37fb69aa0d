// What the stitches have joined, and so what leaves with the customer.
import ./route { Spot }
import ./things { Thing }

pub type Stitch { pub readonly tick: Int, pub readonly at: Spot, pub readonly through: List<Thing> }
  // The needle never hurts anyone. There's no way to make a stitch that does.
  claim every thing in @through { not thing.is_alive() }

// The tailor sews through all that's under the needle, or holds the stitch if any of it is alive.
pub fn stitch_through(under: [Thing], tick: Int, at: Spot) -> Stitch? {
  claim (result is none) == any thing in under { thing.is_alive() }
  claim if result is some(stitch) {
    stitch.through == under and stitch.tick == tick and stitch.at == at
  }

  if under.any(thing => thing.is_alive()) { return none }
  Stitch { tick, at, through: under }
}

// Two things, and the time and place of a stitch that went through both.
pub data Join { first: Thing, second: Thing, tick: Int, at: Spot }

pub fn Join.is_between(self, a: Thing, b: Thing) -> Bool {
  (@first == a and @second == b) or (@first == b and @second == a)
}

pub spec fn are_joined(joins: [Join], a: Thing, b: Thing) -> Bool {
  any join in joins { join.is_between(a, b) }
}

pub spec fn share_a_stitch(stitches: [Stitch], a: Thing, b: Thing) -> Bool {
  a != b and any stitch in stitches { stitch.through.has(a) and stitch.through.has(b) }
}

// Each join gives the time and place of a stitch that went through both of its things.
pub spec fn are_made_by(joins: [Join], stitches: [Stitch]) -> Bool {
  every join in joins {
    any stitch in stitches { is_made_by(join, stitch) }
  }
}

spec fn is_made_by(join: Join, stitch: Stitch) -> Bool {
  stitch.tick == join.tick
    and stitch.at == join.at
    and stitch.through.has(join.first)
    and stitch.through.has(join.second)
}

// Each pair of things that's joined, in the order in which it happened.
pub fn joins_of(stitches: [Stitch]) -> List<Join> {
  // Things are joined exactly when a stitch passed through both.
  claim every a: Thing {
    every b: Thing { are_joined(result, a, b) == share_a_stitch(stitches, a, b) }
  }

  claim are_made_by(result, stitches)

  var joins = List<Join>()
  for stitch in stitches { join_every_pair(edit joins, stitch) }

  joins
}

fn join_every_pair(edit joins: List<Join>, stitch: Stitch) {
  claim adds(old joins, joins, stitch.through, stitch.through)
  claim every join in joins { (old joins).has(join) or is_made_by(join, stitch) }

  for index, first in stitch.through {
    invariant adds(old joins, joins, stitch.through[..index], stitch.through)

    join_to_the_rest(edit joins, first, stitch)
  }
}

fn join_to_the_rest(edit joins: List<Join>, first: Thing, stitch: Stitch) {
  proved require stitch.through.has(first)
  claim adds(old joins, joins, [first], stitch.through)
  claim every join in joins { (old joins).has(join) or is_made_by(join, stitch) }

  for index, second in stitch.through {
    invariant adds(old joins, joins, [first], stitch.through[..index])

    if first != second and not joins.any(join => join.is_between(first, second)) {
      joins.push(Join { first, second, tick: stitch.tick, at: stitch.at })
    }
  }
}

// Whether `after` joins just what `before` did, and each of `firsts` to each of `seconds`.
spec fn adds(before: [Join], after: [Join], firsts: [Thing], seconds: [Thing]) -> Bool {
  every a: Thing {
    every b: Thing {
      is_pair = (firsts.has(a) and seconds.has(b)) or (firsts.has(b) and seconds.has(a))
      are_joined(after, a, b) == (are_joined(before, a, b) or (a != b and is_pair))
    }
  }
}

// Something that the customer takes with him, because a join ties it to `holder`.
pub data Catch { thing: Thing, holder: Thing, join: Join }

pub fn is_leaving(thing: Thing, catches: [Catch]) -> Bool {
  thing.is_worn() or catches.any(caught => caught.thing == thing)
}

// Things stay joined as he leaves: both of them go, or both stay.
pub spec fn leaves_none_behind(joins: [Join], catches: [Catch]) -> Bool {
  every join in joins {
    is_leaving(join.first, catches) == is_leaving(join.second, catches)
  }
}

// Nothing goes unless a chain of joins leads from it to his clothes.
pub spec fn are_chained_to_him(joins: [Join], catches: [Catch]) -> Bool {
  every index in 0..catches.size {
    joins.has(catches[index].join)
      and catches[index].join.is_between(catches[index].thing, catches[index].holder)
      and is_leaving(catches[index].holder, catches[..index])
  }
}

// All that leaves with the customer besides his clothes. Each comes after the one that holds it.
pub fn catches_of(joins: [Join]) -> List<Catch> {
  claim leaves_none_behind(joins, result)
  claim are_chained_to_him(joins, result)
  claim every caught in result { not caught.thing.is_worn() }

  var catches = List<Catch>()
  loop {
    join = joins.first_where(it => is_leaving(it.first, catches) != is_leaving(it.second, catches))
      else return catches
    (holder, thing) = if is_leaving(join.first, catches) {
      (join.first, join.second)
    } else {
      (join.second, join.first)
    }

    catches.push(Catch { thing, holder, join })
  }
}
