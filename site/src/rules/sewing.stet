// The tailor follows a route, tick by tick, until it ends or the customer leaves.
import ./fitting { Fitting, things_under }
import ./joins { Stitch, stitch_through }
import ./puppet { Layer }
import ./route { Spot, Step, Stop, seconds_at, steps_of, ticks_per_second }
import ./seams { Pin }
import ./things { Thing }

// A stitch that the tailor didn't make, because someone was in the way.
pub data Held { tick: Int, at: Spot }

data Closure { pin: Pin, tick: Int }

pub type Sewing {
  pub readonly stitches: List<Stitch> = [],
  pub readonly held: List<Held> = [],
  closures: List<Closure> = [],
}

pub fn sew(fitting: Fitting, route: [Stop]) -> Sewing {
  // Each stitch is where the route has the needle down at its tick, before the customer leaves.
  claim every stitch in result.stitches {
    steps_of(route).get(stitch.tick) == Step { at: stitch.at, is_down: true }
      and stitch.tick < fitting.timetable.leaves_at * ticks_per_second
  }

  // The tailor skips none of those moments without recording that he held the stitch.
  claim every tick in 0..min(steps_of(route).size, fitting.timetable.leaves_at * ticks_per_second) {
    if steps_of(route)[tick].is_down { accounts_for(result, tick) }
  }

  var sewing = Sewing {}
  pins = fitting.pins()
  steps = steps_of(route)
  for tick, step in steps {
    invariant every earlier in 0..min(tick, fitting.timetable.leaves_at * ticks_per_second) {
      if steps[earlier].is_down { accounts_for(sewing, earlier) }
    }

    if step.is_down and tick < fitting.timetable.leaves_at * ticks_per_second {
      sewing.plunge(sewing.scene_met_at(tick, fitting), pins, tick, step.at)
    }
  }

  sewing
}

spec fn accounts_for(sewing: Sewing, tick: Int) -> Bool {
  (any stitch in sewing.stitches { stitch.tick == tick })
    or (any held in sewing.held { held.tick == tick })
}

// The scene that the needle comes down on in this tick.
pub fn Sewing.scene_met_at(self, tick: Int, fitting: Fitting) -> List<Layer> {
  fitting.scene_at(seconds_at(tick), @closed_by(tick - 1))
}

pub fn Sewing.closed_by(self, tick: Int) -> List<Pin> {
  @closures.filter(closure => closure.tick <= tick).map(closure => closure.pin)
}

pub fn Sewing.has_closed(self, pin: Pin) -> Bool { @closures.any(closure => closure.pin == pin) }

fn Sewing.plunge(edit self, scene: [Layer], pins: [Pin], tick: Int, at: Spot) {
  spec would_hurt = any layer in scene { layer.thing.is_alive() and layer.covers(at.point()) }

  // The needle stays up if anyone is under it, even out of sight. Otherwise it makes one stitch,
  // through all that's there and nothing else.
  claim if would_hurt {
    @stitches == old @stitches and @held == old @held + [Held { tick, at }]
  } else {
    @stitches.last() is some(made)
      and @stitches == old @stitches + [made]
      and @held == old @held
      and made.tick == tick
      and made.at == at
      and every thing: Thing {
        made.through.has(thing)
          == any layer in scene { layer.thing == thing and layer.covers(at.point()) }
      }
  }

  stitch = stitch_through(things_under(at.point(), scene), tick, at) else {
    @held.push(Held { tick, at })
    return
  }

  @stitches.push(stitch)
  closed = pins.filter(pin => not @has_closed(pin) and pin.is_closed_by(at.point(), scene))
  @closures += closed.map(pin => Closure { pin, tick })
}
