// The figure once the treadle has been pressed.
import math { pi }
import ../art/geometry { Point, ease }
import ../book/captions { named_by_caption }
import ../rules/joins { Stitch }
import ../rules/route { ticks_per_second }
import ../rules/threads { Trace, dashes_by_layer, stretched_thread, traces_of }
import ../state/plan
import ../state/treadle
import ./layers { HiddenParts, Layers, PaleInk }
import ./needlework { Blunders, HeldStitches, Pins }
import ./weaves { Weaves }
import ./workshop { Backdrop, NeedleArm, Tailor, drawn_back, needle_rest, view_box }
import ./callouts { Callouts, last_callouts }
import ../rules/departure { departure_at, left_behind, walked_by }
import ../rules/puppet { Layer }
import ../rules/things { Thing }

// What stays behind fades this far, and can still be made out.
const palest = 0.64

pub view SewingPicture(seconds: F64, tick: Int) {
  live traces = traces_of(plan.result.sewing, plan.exercise.fitting, plan.steps)
  live made = @traces.filter(it => it.tick <= tick)
  live closed = plan.result.sewing.closed_by(tick)
  live stitches = plan.result.sewing.stitches
  live since_rising = seconds - treadle.leaves_at
  live scene = if treadle.has_risen {
    departure_at(@since_rising, plan.exercise.fitting, plan.result)
  } else {
    plan.exercise.fitting.scene_at(seconds, @closed)
  }

  live paleness = (palest * ease(walked_by(@since_rising))).round_to(2)
  live pale: List<Thing> = if @paleness > 0.0 { left_behind(plan.result) } else { [] }

  <svg class="picture" viewBox={view_box} role="img" aria-labelledby="caption">
    <Weaves trousers={plan.exercise.trousers} shirt={plan.exercise.shirt}/>
    <PaleInk paleness={@paleness}/>
    <g transform={drawn_back(ease(@since_rising))}>
      <Backdrop/>
      <Tailor turns={stitches_made(seconds, @stitches) / 4.0}/>
      <g class="scene"><Layers layers={@scene} dashes={dashes_by_layer(@made)} pale={@pale}/></g>
      if not treadle.has_risen { <HiddenParts scene={@scene}/> }
      <StretchedThread traces={@made} scene={@scene} pale={@pale} paleness={@paleness}/>
      <Pins pins={plan.exercise.fitting.pins().filter(pin => not @closed.has(pin))} scene={@scene}/>
      if not treadle.has_risen {
        <HeldStitches held={plan.result.sewing.held.filter(it => is_recent(it.tick, tick))}/>
        <Blunders blunders={plan.result.blunders().filter(it => is_recent(it.tick, tick))}/>
      }
      <NeedleArm at={needle_at(seconds)} lift={needle_lift(seconds, @stitches)}/>
      if treadle.is_over {
        <Callouts callouts={last_callouts(named_by_caption(plan.result), @scene)}/>
      }
    </g>
  </svg>
}

// The things on a stitch all go or all stay, and its thread fades if they do.
view StretchedThread(traces: [Trace], scene: [Layer], pale: [Thing], paleness: F64) {
  fn is_pale(stitch: Trace) -> Bool { stitch.holes.any(hole => pale.has(scene[hole.layer].thing)) }

  <path class="stretched-thread" d={stretched_thread(traces.filter(it => not is_pale(it)), scene)}/>
  <path
    class="pale-thread"
    opacity={1.0 - paleness}
    d={stretched_thread(traces.filter(it => is_pale(it)), scene)}
  />
}

fn is_recent(happened: Int, now: Int) -> Bool { happened <= now < happened + 2 * ticks_per_second }

// This grows smoothly, and is halfway between whole numbers just as the needle is in the cloth.
fn stitches_made(seconds: F64, stitches: [Stitch]) -> F64 {
  stitches.sum(it => (seconds * F64(ticks_per_second) - F64(it.tick) + 0.5).clamp(0.0, 1.0))
}

// No Stitch goes through anyone, so a needle that moves only for those is never seen to.
fn needle_lift(seconds: F64, stitches: [Stitch]) -> F64 {
  (stitches_made(seconds, stitches) * pi).cos().abs()
}

fn needle_at(seconds: F64) -> Point {
  ticks = seconds * F64(ticks_per_second)
  index = ticks.floor().to_int_clamped(0, min(plan.steps.size, plan.last_tick) - 1)
  part = (ticks - F64(index)).clamp(0.0, 1.0)
  from = plan.steps[index].at.point()
  on_route = from + ((plan.steps.get(index + 1)?.at.point() else from) - from) * part
  folded = ease(max(-seconds, seconds - treadle.needle_stops_at) / treadle.reaching_time)
  on_route + (needle_rest - on_route) * folded
}
