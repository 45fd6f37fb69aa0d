// The tailor follows a route, tick by tick, until it ends or the customer leaves.
import ./fitting { Fitting, things_under }
import ./joins { Stitch, stitch_through }
import ./puppet { Layer }
import ./route { Spot, Step, Stop, seconds_at, steps_of, ticks_per_second }
import ./seams { Pin }
import ./things { Thing }

// A stitch that the tailor didn't make, because someone was in the way.
pub data Held { tick: Int, at: Spot }

data Closure { pin: Pin, tick: Int }

pub type Sewing {
  pub readonly stitches: List<Stitch> = [],
  pub readonly held: List<Held> = [],
  closures: List<Closure> = [],
}

pub fn sew(fitting: Fitting, route: [Stop]) -> Sewing {
  // Each stitch is where the route has the needle down at its tick, before the customer leaves.
  claim every stitch in result.stitches {
    steps_of(route).get(stitch.tick) == Step { at: stitch.at, is_down: true }
      and stitch.tick < fitting.timetable.leaves_at * ticks_per_second
  }

  // The tailor skips none of those moments without recording that he held the stitch.
  claim every tick in 0..min(steps_of(route).size, fitting.timetable.leaves_at * ticks_per_second) {
    if steps_of(route)[tick].is_down { accounts_for(result, tick) }
  }

  // Each stitch goes through just what's at its point at that moment of the timetable, and nobody.
  claim every stitch in result.stitches {
    is_true_to(stitch, result.scene_met_at(stitch.tick, fitting))
  }

  // He holds a stitch only where the route has one, and only because someone is there just then.
  claim every held in result.held {
    steps_of(route).get(held.tick) == Step { at: held.at, is_down: true }
      and would_hurt(held.at, result.scene_met_at(held.tick, fitting))
  }

  // A pin counts as sewn just when one of the stitches closed it.
  claim every pin in fitting.pins() {
    result.has_closed(pin) == any stitch in result.stitches {
      closes(stitch, pin, result.scene_met_at(stitch.tick, fitting))
    }
  }

  // So a piece never loses its pin while no thread holds it to anything.
  claim every closure in result.closures {
    any stitch in result.stitches {
      stitch.tick == closure.tick and holds_on(stitch, closure.pin.piece)
    }
  }

  var sewing = Sewing {}
  pins = fitting.pins()
  steps = steps_of(route)
  for tick, step in steps {
    invariant every stitch in sewing.stitches {
      0 <= stitch.tick < tick and is_true_to(stitch, sewing.scene_met_at(stitch.tick, fitting))
    }

    invariant every held in sewing.held {
      0 <= held.tick < tick and would_hurt(held.at, sewing.scene_met_at(held.tick, fitting))
    }

    if step.is_down and tick < fitting.timetable.leaves_at * ticks_per_second {
      sewing.plunge(sewing.scene_met_at(tick, fitting), pins, tick, step.at)
    }
  }

  sewing
}

spec fn accounts_for(sewing: Sewing, tick: Int) -> Bool {
  (any stitch in sewing.stitches { stitch.tick == tick })
    or (any held in sewing.held { held.tick == tick })
}

// Whether a person or an animal is drawn at this spot, even out of sight.
spec fn would_hurt(at: Spot, scene: [Layer]) -> Bool {
  opaque

  any layer in scene { layer.drawing.is_alive and layer.covers(at.point()) }
}

spec fn is_true_to(stitch: Stitch, scene: [Layer]) -> Bool {
  opaque

  not would_hurt(stitch.at, scene) and every thing: Thing {
    stitch.through.has(thing)
      == any layer in scene { layer.thing == thing and layer.covers(stitch.at.point()) }
  }
}

spec fn closes(stitch: Stitch, pin: Pin, scene: [Layer]) -> Bool {
  opaque

  pin.is_closed_by(stitch.at.point(), scene)
}

spec fn holds_on(stitch: Stitch, piece: Thing) -> Bool {
  opaque

  stitch.through.has(piece) and any other in stitch.through { other != piece }
}

// The scene that the needle comes down on in this tick.
pub fn Sewing.scene_met_at(self, tick: Int, fitting: Fitting) -> List<Layer> {
  claim identical(result, fitting.scene_at(F64(tick) / F64(ticks_per_second), @closed_by(tick - 1)))

  fitting.scene_at(seconds_at(tick), @closed_by(tick - 1))
}

pub fn Sewing.closed_by(self, tick: Int) -> List<Pin> {
  @closures.filter(closure => closure.tick <= tick).map(closure => closure.pin)
}

pub fn Sewing.has_closed(self, pin: Pin) -> Bool { @closures.any(closure => closure.pin == pin) }

fn Sewing.plunge(edit self, scene: [Layer], pins: [Pin], tick: Int, at: Spot) {
  // The needle stays up if anyone is under it. Otherwise it makes one stitch.
  claim if would_hurt(at, scene) {
    @stitches == old @stitches and @held == old @held + [Held { tick, at }]
  } else {
    @stitches.last() is some(made)
      and @stitches == old @stitches + [made]
      and @held == old @held
      and made.tick == tick
      and made.at == at
      and is_true_to(made, scene)
  }

  // Closing a tight seam changes the scenes to come, but not those that the needle has already met.
  claim every earlier in -1..tick { @closed_by(earlier) == (old self).closed_by(earlier) }

  claim every pin in pins {
    @has_closed(pin)
      == ((old self).has_closed(pin)
        or (not would_hurt(at, scene)
          and @stitches.last() is some(made)
          and closes(made, pin, scene)))
  }

  claim every closure in @closures {
    (old @closures).has(closure)
      or (not would_hurt(at, scene)
        and closure.tick == tick
        and @stitches.last() is some(made)
        and holds_on(made, closure.pin.piece))
  }

  stitch = stitch_through(things_under(at.point(), scene), tick, at) else {
    @held.push(Held { tick, at })
    return
  }

  @closures += @closures_by(stitch, pins, scene)
  @stitches.push(stitch)
}

fn Sewing.closures_by(self, stitch: Stitch, pins: [Pin], scene: [Layer]) -> List<Closure> {
  proved require is_true_to(stitch, scene)
  claim every closure in result {
    closure.tick == stitch.tick and holds_on(stitch, closure.pin.piece)
  }

  claim every pin in pins {
    (any closure in result { closure.pin == pin })
      == (not @has_closed(pin) and closes(stitch, pin, scene))
  }

  closed = pins.filter(pin => not @has_closed(pin) and pin.is_closed_by(stitch.at.point(), scene))
  prove every pin in closed { holds_on(stitch, pin.piece) }
  closed.map(pin => Closure { pin, tick: stitch.tick })
}
