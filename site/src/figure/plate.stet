// The numbered figure, with its caption.
import ../art/geometry { Point }
import ../state/chalk
import ../state/plan
import ./layers { HiddenParts, Layers }
import ./needlework { Pins }
import ./route_marks { Aim, Handles, RouteLine, Sight }
import ./weaves { Weaves }
import ./workshop { Backdrop, NeedleArm, Tailor, needle_rest }

const corner = Point(-510, -350)
const width = 1000.0
const height = 600.0

fn point_of(event: PointerEvent) -> Point {
  corner + Point(event.x, event.y) * (width / event.width)
}

pub view Plate() {
  <figure>
    <div class="plate"><PlanningPicture/></div>
    <figcaption>
      <p class="caption"><b>"Fig. 1. "</b>"The customer is pinned, and in a hurry."</p>
    </figcaption>
  </figure>
}

view PlanningPicture() {
  <svg
    id="plan"
    class="picture planning"
    viewBox="{corner.x} {corner.y} {width} {height}"
    role="application"
    aria-label="The figure. Aim with the arrow keys, and press Enter to mark a stop."
    tabindex="0"
    on.pointerdown={chalk.press(point_of(event), event)}
    on.pointermove={chalk.move(point_of(event), event)}
    on.pointerup={chalk.release(event)}
    on.pointercancel={chalk.put_down()}
    on.pointerleave={chalk.stop_aiming()}
    on.blur={chalk.put_down()}
    on.keydown={chalk.press_key(event)}
  >
    <Weaves trousers={plan.exercise.trousers} shirt={plan.exercise.shirt}/>
    <Backdrop/>
    <Tailor turns={0.0}/>
    <NeedleArm at={needle_rest} lift={1.0}/>
    <g class="scene"><Layers layers={plan.scene}/></g>
    <HiddenParts scene={plan.scene}/>
    <RouteLine stops={chalk.stops}/>
    <Pins pins={plan.exercise.fitting.pins()} scene={plan.scene}/>
    if chalk.aim is some(at) { <Aim from={plan.stops.last()?.at.point()} at={at}/> }
    if plan.needle is some(at) { <Sight at={at}/> }
    <Handles stops={chalk.stops} selected={chalk.selected}/>
  </svg>
}
