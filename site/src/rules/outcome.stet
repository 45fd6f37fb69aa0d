// How a sewing turned out.
import ./fitting { Fitting }
import ./joins {
  Catch, Join, Stitch, are_chained_to_him, are_joined, are_made_by, catches_of, is_leaving,
  joins_of, leaves_none_behind, share_a_stitch,
}
import ./route { Spot, Stop }
import ./seams { Pin }
import ./sewing { Sewing, sew }
import ./things { Thing, belong_together, is_his_clothing, make_a_proper_seam }
import ./threads { is_folded_at }

pub type Outcome {
  pub readonly sewing: Sewing,
  pub readonly joins: List<Join>,
  pub readonly catches: List<Catch>,
  pub readonly open_pins: List<Pin>,
  // The first stitch that sewed a leg of the trousers to itself, or to the top, across a fold.
  pub readonly pleat: Stitch?,
}
  // Things are joined exactly when one of its stitches passed through both.
  claim every a: Thing {
    every b: Thing {
      are_joined(@joins, a, b) == share_a_stitch(@sewing.stitches, a, b)
    }
  }
  claim are_made_by(@joins, @sewing.stitches)
  claim leaves_none_behind(@joins, @catches)
  claim are_chained_to_him(@joins, @catches)

pub fn outcome_of(fitting: Fitting, route: [Stop]) -> Outcome {
  claim identical(result.sewing, sew(fitting, route))
  claim result.open_pins == fitting.pins().filter(pin => not result.sewing.has_closed(pin))
  claim result.is_clean()
    == (is_good_work(result.sewing, fitting.pins())
      and every stitch in result.sewing.stitches { not is_pleat(stitch, result.sewing, fitting) })

  // The customer is never told that all is well while he's carrying something off.
  claim if result.is_clean() { result.catches.is_empty() }

  sewing = sew(fitting, route)
  judge(sewing, fitting.pins(), sewing.stitches.first_where(it => is_pleat(it, sewing, fitting)))
}

fn is_pleat(stitch: Stitch, sewing: Sewing, fitting: Fitting) -> Bool {
  is_folded_at(stitch.at.point(), sewing.scene_met_at(stitch.tick, fitting), fitting.upright())
}

// Whether every pin is sewn, and no stitch joins things that should be apart.
spec fn is_good_work(sewing: Sewing, pins: [Pin]) -> Bool {
  (every pin in pins { sewing.has_closed(pin) }) and makes_only_proper_seams(sewing)
}

spec fn makes_only_proper_seams(sewing: Sewing) -> Bool {
  opaque

  every a: Thing {
    every b: Thing {
      if share_a_stitch(sewing.stitches, a, b) { make_a_proper_seam(a, b) }
    }
  }
}

// This would be refused if a clock, chance or anything stored had a part in the outcome.
pub proof fn same_route_same_result(fitting: Fitting, route: [Stop], again: [Stop]) {
  require route == again
  claim identical(outcome_of(fitting, route), outcome_of(fitting, again))
}

fn judge(sewing: Sewing, pins: [Pin], take pleat: Stitch?) -> Outcome {
  claim identical(result.sewing, sewing)
  claim result.open_pins == pins.filter(pin => not sewing.has_closed(pin))
  claim result.is_clean() == (is_good_work(sewing, pins) and pleat is none)
  claim if result.is_clean() { result.catches.is_empty() }

  joins = joins_of(sewing.stitches)
  catches = catches_of(joins)
  prove if catches.first() is some(caught) {
    not belong_together(caught.join.first, caught.join.second)
  }

  open_pins = pins.filter(pin => not sewing.has_closed(pin))
  prove open_pins.is_empty() == every pin in pins { sewing.has_closed(pin) }
  Outcome { sewing, catches, joins, open_pins, pleat }
}

// The joins that have no place in a pair of trousers.
pub fn Outcome.wrong_joins(self) -> List<Join> {
  @joins.filter(join => not belong_together(join.first, join.second))
}

// When and where a stitch spoiled the work, by making a wrong join or the first pleat. The figure
// marks each one. The report puts them into words as faults, which are in book/examiner.stet.
pub data Blunder { tick: Int, at: Spot }

pub fn Outcome.blunders(self) -> List<Blunder> {
  var blunders = @wrong_joins().map(join => Blunder { tick: join.tick, at: join.at })
  if @pleat is some(stitch) { blunders.push(Blunder { tick: stitch.tick, at: stitch.at }) }
  blunders
}

pub fn Outcome.is_clean(self) -> Bool {
  claim result == (@open_pins.is_empty() and @pleat is none and makes_only_proper_seams(@sewing))

  prove every join in @joins { are_joined(@joins, join.first, join.second) }
  prove every join in @joins { share_a_stitch(@sewing.stitches, join.first, join.second) }
  @open_pins.is_empty()
    and @pleat is none
    and @joins.all(join => belong_together(join.first, join.second))
}

// What he leaves with besides his clothes, as the caption and the letters give it.
pub fn Outcome.acquired(self) -> List<Thing> {
  // Whatever shares a stitch with something that leaves is never left behind.
  claim every a: Thing {
    every b: Thing {
      if share_a_stitch(@sewing.stitches, a, b) and goes_out(a, result) { goes_out(b, result) }
    }
  }

  // And he takes nothing that isn't sewn to his clothes, or to something earlier in the list.
  claim every index in 0..result.size {
    share_a_stitch(@sewing.stitches, result[index], @catches[index].holder)
      and goes_out(@catches[index].holder, result[..index])
  }

  things = @catches.map(caught => caught.thing)
  proof lists_the_catches(things, @catches)
  prove every index in 0..things.size { goes_out(@catches[index].holder, things[..index]) }

  things
}

proof fn lists_the_catches(things: [Thing], catches: [Catch]) {
  require things.size == catches.size
  require every index, caught in catches { things[index] == caught.thing }
  claim every thing: Thing { goes_out(thing, things) == is_leaving(thing, catches) }
}

spec fn goes_out(thing: Thing, acquired: [Thing]) -> Bool {
  is_his_clothing(thing) or acquired.has(thing)
}

pub fn Outcome.has_one_leg(self) -> Bool {
  @wrong_joins().any(join => join.first.is_trousers() and join.second.is_trousers())
}

// Whether the seams are closed, and the customer leaves with just these things.
pub fn Outcome.delivers(self, order: [Thing]) -> Bool {
  claim result
    == (@open_pins.is_empty() and every thing: Thing { order.has(thing) == @acquired().has(thing) })

  acquired = @acquired()
  @open_pins.is_empty()
    and acquired.all(thing => order.has(thing))
    and order.all(thing => acquired.has(thing))
}
