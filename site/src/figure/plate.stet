// The numbered figure, with its caption. Each customer has two: the fitting and the departure.
import ../book/captions { caption_of, named_by_caption }
import ../state/plan
import ../state/treadle
import ../rules/things { Thing }
import ./callouts { Legend }
import ./planning_picture { PlanningPicture }
import ./sewing_picture { SewingPicture }

pub view Plate() {
  live number = plan.customer.place() * 2 - (if treadle.has_risen { 0 } else { 1 })

  <figure id="figure">
    <div class="plate">
      if (treadle.clock, treadle.tick) is (some(seconds), some(tick)) {
        <SewingPicture seconds={seconds} tick={tick}/>
      } else {
        <PlanningPicture/>
      }
    </div>
    <figcaption>
      <p id="caption" class="caption" role="status"><b>"Fig. {@number}. "</b>{caption()}</p>
      <Legend named={lettered()}/>
    </figcaption>
  </figure>
}

fn caption() -> Text {
  if treadle.is_over { return caption_of(plan.result, plan.exercise.praise) }
  if treadle.has_risen { return "The customer rises." }
  if treadle.is_running {
    "The tailor does exactly as he was told."
  } else {
    "The customer is pinned, and in a hurry."
  }
}

fn lettered() -> List<Thing> {
  if treadle.is_over { return named_by_caption(plan.result) }
  if treadle.is_running { [] } else { plan.props }
}
