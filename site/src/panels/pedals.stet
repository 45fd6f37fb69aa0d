// The tape measure and the treadle, under the figure.
import ../state/plan
import ../state/treadle
import ../state/turning { go_on, inspect }
import ./time_strip { TimeStrip }

pub live shown_tick = max(treadle.tick else plan.tick, 0)

pub view Pedals() {
  <div class="pedals">
    <TimeStrip
      published={plan.exercise.fitting.timetable}
      visits={plan.visits}
      tick={@shown_tick}
      on.show={inspect(value)}
    />
    // The second half of a double click would skip what the first had begun.
    <button
      id="treadle"
      class="treadle"
      disabled={plan.stops.is_empty()}
      on.click={if event.click_count < 2 { go_on() }}
    >
      if treadle.is_over {
        "Unpick"
      } else if treadle.is_running {
        "Skip to the end"
      } else {
        "Press the treadle"
      }
    </button>
    <p class="tape-key">
      <span>"Drag the tape to see any second."</span>
      <span><i class="moving"></i>"he moves"</span>
      <span><i class="sewing"></i>"the needle sews"</span>
      <span><i class="pausing"></i>"it pauses"</span>
    </p>
  </div>
}
