// The examiner's report on finished work.
import ../book/contents { Chapter }
import ../book/examiner { faults_in, remarks_on }
import ../rules/route { seconds_at }
import ../state/notebook
import ../state/plan
import ../state/turning { call_in, inspect, next_customer }
import ./sharing { ShareButton }

pub view Report() {
  live pins = plan.exercise.fitting.pins().size

  <section class="report">
    <h3>"Examiner’s report"</h3>
    <p id="verdict" class="stamp" class.passed={plan.result.is_clean() or plan.is_order_filled}>
      if plan.result.is_clean() {
        "Clean work"
      } else if plan.is_order_filled {
        "As ordered"
      } else {
        "To be unpicked"
      }
    </p>
    <p class="tally">
      "The seams were closed at {@pins - plan.result.open_pins.size} of {@pins} pins."
    </p>
    <ul class="faults">
      for index, fault in faults_in(plan.result) key index {
        <li>
          <button class="link" on.click={inspect(fault.tick)}>
            "See {seconds_at(fault.tick).to_fixed(1)} s"
          </button>
          <span>{fault.words}</span>
        </li>
      }
    </ul>
    if plan.visits.any(visit => visit.is_missed(plan.last_tick)) {
      <p>"{plan.exercise.customer_name} left before the needle had finished."</p>
    }
    for remark in remarks_on(plan.result) { <p class="remark">{remark}</p> }
    if plan.customer is :booked(_)
        and plan.result.is_clean()
        and Chapter.all.all(chapter => notebook.work_on(:booked(chapter)).is_passed) {
      <p class="diploma">
        "The student has passed every exercise, and is licensed to sew trousers with people in them."
      </p>
    }
    <div class="row">
      if notebook.work_on(plan.customer).is_passed {
        if next_customer() is some(next) {
          <button class="next" on.click={call_in(next)}>"Next customer"</button>
        } else {
          <p class="congratulation">
            "Congratulations. The queue is empty, and the tailor may go to lunch."
          </p>
        }
      }
      <ShareButton/>
    </div>
  </section>
}
