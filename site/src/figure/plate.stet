// The numbered figure, with its caption.
import ../rules/route { seconds_at }
import ../state/plan
import ./layers { HiddenParts, Layers }
import ./needlework { Pins }
import ./weaves { Weaves }
import ./workshop { Backdrop, NeedleArm, Tailor, needle_rest }

pub view Plate() {
  live scene = plan.exercise.fitting.scene_at(seconds_at(plan.tick), [])

  <figure>
    <div class="plate">
      <svg class="picture" viewBox="-510 -350 1000 600" role="img" aria-label="The figure">
        <Weaves trousers={plan.exercise.trousers} shirt={plan.exercise.shirt}/>
        <Backdrop/>
        <Tailor turns={0.0}/>
        <g class="scene"><Layers layers={@scene}/></g>
        <HiddenParts scene={@scene}/>
        <Pins pins={plan.exercise.fitting.pins()} scene={@scene}/>
        <NeedleArm at={needle_rest} lift={1.0}/>
      </svg>
    </div>
    <figcaption>
      <p class="caption"><b>"Fig. 1. "</b>"The customer is pinned, and in a hurry."</p>
    </figcaption>
  </figure>
}
