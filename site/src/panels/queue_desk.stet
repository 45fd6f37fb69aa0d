// The field that calls a walk-in by his number, with his marks and the tally of the whole queue.
import icons { Icon }
import ../book/customers { read_number }
import ../queue/walk_ins { QueueNumber, queue_length }
import ../state/notebook
import ../state/turning { turn_to }

pub view QueueDesk(number: QueueNumber) {
  var typed = "{number}"
  var is_refused = false
  live works = notebook.queue_work()
  live work = @works[number - 1]

  task follow_the_page {
    restart on number

    (@typed, @is_refused) = ("{number}", false)
  }

  fn call_customer() {
    wanted = read_number(@typed)
    @is_refused = wanted is none
    if wanted is some(next) { turn_to(:walk_in(next)) }
  }

  <form class="queue" on.submit={call_customer()}>
    <label for="customer-number">"Customer number"</label>
    <input
      id="customer-number"
      inputmode="numeric"
      autocomplete="off"
      aria-invalid={if @is_refused { "true" }}
      value={edit @typed}
      on.keydown={event.stop_propagation()}
    />
    <button>"Open"</button>
    if @is_refused {
      <div class="refusal" role="alert">"The queue runs from 1 to {queue_length}."</div>
    }
    <div class="standing">
      <span class="served">
        "Served {@works.count(it => it.is_passed)} of {queue_length}. Orders filled: {@works.count(it => it.is_delivered)}."
      </span>
      <span class="his-marks">
        if @work.is_passed { <b><Icon name={icons.check}/>"Passed"</b> }
        if @work.is_delivered { <b><Icon name={icons.star}/>"Order filled"</b> }
      </span>
    </div>
  </form>
}
