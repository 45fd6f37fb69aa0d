// How a sewing turned out.
import ./fitting { Fitting }
import ./joins { Catch, Join, are_joined, catches_of, joins_of, share_a_stitch }
import ./route { Stop }
import ./seams { Pin }
import ./sewing { Sewing, sew }
import ./things { Thing, belong_together, make_a_proper_seam }

pub type Outcome {
  pub readonly sewing: Sewing,
  pub readonly joins: List<Join>,
  pub readonly catches: List<Catch>,
  pub readonly open_pins: List<Pin>,
}

pub fn outcome_of(fitting: Fitting, route: [Stop]) -> Outcome {
  judge(sew(fitting, route), fitting.pins())
}

// This would be refused if a clock, chance or anything stored had a part in the outcome.
pub proof fn same_route_same_result(fitting: Fitting, route: [Stop], again: [Stop]) {
  require route == again
  claim identical(outcome_of(fitting, route), outcome_of(fitting, again))
}

fn judge(sewing: Sewing, pins: [Pin]) -> Outcome {
  // Work is clean just when every pin is sewn, and no stitch joins things that should be apart.
  claim result.is_clean()
    == ((every pin in pins { sewing.has_closed(pin) }) and every a: Thing {
      every b: Thing {
        if share_a_stitch(sewing.stitches, a, b) { make_a_proper_seam(a, b) }
      }
    })

  // The customer is never told that all is well while he's carrying something off.
  claim if result.is_clean() { result.catches.is_empty() }

  joins = joins_of(sewing.stitches)
  catches = catches_of(joins)
  prove every join in joins { are_joined(joins, join.first, join.second) }
  prove every join in joins { share_a_stitch(sewing.stitches, join.first, join.second) }
  prove if catches.first() is some(caught) {
    not belong_together(caught.join.first, caught.join.second)
  }

  open_pins = pins.filter(pin => not sewing.has_closed(pin))
  Outcome { sewing, catches, joins, open_pins }
}

// The joins that have no place in a pair of trousers.
pub fn Outcome.mishaps(self) -> List<Join> {
  @joins.filter(join => not belong_together(join.first, join.second))
}

pub fn Outcome.is_clean(self) -> Bool {
  @open_pins.is_empty() and @joins.all(join => belong_together(join.first, join.second))
}

pub fn Outcome.acquired(self) -> List<Thing> { @catches.map(caught => caught.thing) }

pub fn Outcome.has_one_leg(self) -> Bool {
  @mishaps().any(join => join.first.is_trousers() and join.second.is_trousers())
}

// Whether the seams are closed, and the customer leaves with just these things.
pub fn Outcome.delivers(self, order: [Thing]) -> Bool {
  acquired = @acquired()
  @open_pins.is_empty() and acquired.size == order.size and order.all(thing => acquired.has(thing))
}
