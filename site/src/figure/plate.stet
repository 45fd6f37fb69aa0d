// The numbered figure, with its caption.
import ../state/treadle
import ./planning_picture { PlanningPicture }
import ./sewing_picture { SewingPicture }

pub view Plate() {
  <figure>
    <div class="plate">
      if (treadle.clock, treadle.tick) is (some(seconds), some(tick)) {
        <SewingPicture seconds={seconds} tick={tick}/>
      } else {
        <PlanningPicture/>
      }
    </div>
    <figcaption>
      <p id="caption" class="caption"><b>"Fig. 1. "</b>"The customer is pinned, and in a hurry."</p>
    </figcaption>
  </figure>
}
