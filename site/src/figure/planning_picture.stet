// The figure while the route is being laid out.
import ../state/chalk
import ../state/plan
import ../state/scrolling { repeats_other_press }
import ../state/treadle
import ./layers { HiddenParts, Layers }
import ./needlework { Blunders, HeldStitches, Pins }
import ./callouts { Callouts, plan_callouts }
import ./route_marks { Aim, Handles, RouteLine, Sight }
import ./weaves { Weaves }
import ./workshop {
  Backdrop, NeedleArm, Tailor, needle_rest, phone_pull, phone_width, point_of, view_box,
}

pub view PlanningPicture() {
  <svg
    id="plan"
    class="picture planning"
    viewBox={view_box}
    style.--phone-width="{phone_width}%"
    style.--phone-pull="{phone_pull}%"
    role="application"
    aria-label="The figure. Aim with the arrow keys, and press Enter to mark a stop."
    tabindex="0"
    on.pointerdown={if not repeats_other_press(event) { chalk.press(point_of(event), event) }}
    on.pointermove={chalk.move(point_of(event), event)}
    on.pointerup={chalk.release(event)}
    on.pointercancel={chalk.put_down()}
    on.pointerleave={chalk.stop_aiming()}
    on.blur={chalk.put_down()}
    on.keydown={chalk.press_key(event)}
  >
    <Weaves trousers={plan.exercise.trousers} shirt={plan.exercise.shirt}/>
    <Backdrop/>
    <Tailor turns={0.0}/>
    <NeedleArm at={needle_rest} lift={1.0}/>
    <g class="scene"><Layers layers={plan.scene}/></g>
    <HiddenParts scene={plan.scene}/>
    <Callouts callouts={plan_callouts(plan.props, plan.scene)}/>
    <RouteLine stops={chalk.stops}/>
    if treadle.is_tried {
      <Blunders blunders={plan.result.blunders()}/>
      <HeldStitches held={plan.result.sewing.held}/>
    }
    <Pins
      pins={plan.exercise.fitting.pins()}
      scene={plan.scene}
      missed={if treadle.is_tried { plan.result.open_pins } else { [] }}
    />
    if chalk.aim is some(at) { <Aim from={plan.stops.last()?.at.point()} at={at}/> }
    if plan.needle is some(at) { <Sight at={at}/> }
    <Handles stops={chalk.stops} selected={chalk.selected}/>
  </svg>
}
