// The figure once the treadle has been pressed.
import math { pi }
import ../art/geometry { Point, ease }
import ../rules/route { Step, ticks_per_second }
import ../rules/threads { dashes_by_layer, stretched_thread, traces_of }
import ../state/plan
import ../state/treadle
import ./layers { HiddenParts, Layers }
import ./needlework { HeldStitches, Mishaps, Pins }
import ./weaves { Weaves }
import ./workshop { Backdrop, NeedleArm, Tailor, drawn_back, needle_rest, view_box }
import ./callouts { Callouts }
import ../rules/departure { departure_at }

pub view SewingPicture(seconds: F64, tick: Int) {
  live traces = traces_of(plan.result.sewing, plan.exercise.fitting, plan.steps)
  live made = @traces.filter(it => it.tick <= tick)
  live closed = plan.result.sewing.closed_by(tick)
  live steps = plan.steps[..min(plan.steps.size, plan.last_tick)].list()
  live since_rising = seconds - treadle.leaves_at
  live scene = if treadle.has_risen {
    departure_at(@since_rising, plan.exercise.fitting, plan.result)
  } else {
    plan.exercise.fitting.scene_at(seconds, @closed)
  }

  <svg class="picture" viewBox={view_box} role="img" aria-labelledby="caption">
    <Weaves trousers={plan.exercise.trousers} shirt={plan.exercise.shirt}/>
    <g transform={drawn_back(ease(@since_rising))}>
      <Backdrop/>
      <Tailor turns={stitches_made(seconds, @steps) / 4.0}/>
      <g class="scene"><Layers layers={@scene} dashes={dashes_by_layer(@made)}/></g>
      if not treadle.has_risen { <HiddenParts scene={@scene}/> }
      <path class="stretched-thread" d={stretched_thread(@made, @scene)}/>
      <Pins pins={plan.exercise.fitting.pins().filter(pin => not @closed.has(pin))} scene={@scene}/>
      if not treadle.has_risen {
        <HeldStitches held={plan.result.sewing.held.filter(it => is_recent(it.tick, tick))}/>
        <Mishaps blunders={plan.result.blunders().filter(it => is_recent(it.tick, tick))}/>
      }
      if treadle.is_over {
        <Callouts named={plan.result.acquired()} scene={@scene}/>
      }
      <NeedleArm at={needle_at(seconds)} lift={needle_lift(seconds, @steps)}/>
    </g>
  </svg>
}

fn is_recent(happened: Int, now: Int) -> Bool { happened <= now < happened + 2 * ticks_per_second }

// The route's step at this moment, and how far it is toward the next.
fn progress_at(ticks: F64) -> (Int, F64) {
  index = ticks.floor().to_int_clamped(0, min(plan.steps.size, plan.last_tick) - 1)
  (index, (ticks - F64(index)).clamp(0.0, 1.0))
}

// This grows smoothly, and is halfway between whole numbers just as the needle is in the cloth.
fn stitches_made(seconds: F64, steps: [Step]) -> F64 {
  var made = 0.0
  for tick, step in steps {
    if step.is_down {
      made += (seconds * F64(ticks_per_second) - F64(tick) + 0.5).clamp(0.0, 1.0)
    }
  }

  made
}

fn needle_lift(seconds: F64, steps: [Step]) -> F64 {
  (stitches_made(seconds, steps) * pi).cos().abs()
}

fn needle_at(seconds: F64) -> Point {
  (index, part) = progress_at(seconds * F64(ticks_per_second))
  from = plan.steps[index].at.point()
  on_route = from + ((plan.steps.get(index + 1)?.at.point() else from) - from) * part
  folded = ease(max(-seconds, seconds - treadle.needle_stops_at) / treadle.reaching_time)
  on_route + (needle_rest - on_route) * folded
}
