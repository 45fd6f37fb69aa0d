// The route's stops, with their times and pauses.
import fields
import icons { Icon }
import extra/data_table
import ../rules/mirroring { first_without_image }
import ../rules/route { longest_pause, seconds_at }
import ../state/plan

data Line { number: Int, arrives: Int, pause: Int, is_missed: Bool }
Line is fields.Fields

pub view RouteTable() {
  live lines = List.filled_by(plan.stops.size, index => Line {
    number: index + 1,
    arrives: plan.visits[index].arrives,
    pause: plan.stops[index].pause,
    is_missed: plan.visits[index].is_missed(plan.last_tick),
  })

  live columns = [
    data_table.column("number", "Stop", sortable: false),
    data_table.column("arrives", "Reached at", sortable: false),
    data_table.column("pause", "Pause there for", sortable: false),
  ]
  live table = data_table.table(@lines, line => "{line.number}", @columns, is_paged: false)

  <section class="stops">
    <header>
      <h3>"Your route"</h3>
      <button class="link" disabled={not plan.history.can_undo()} on.click={plan.undo_change()}>
        "Undo"
      </button>
      <button class="link" disabled={not plan.history.can_redo()} on.click={plan.redo_change()}>
        "Redo"
      </button>
      <button class="link" disabled={plan.stops.is_empty()} on.click={plan.set_route([], 0)}>
        "Clear"
      </button>
    </header>
    <OtherLegButton/>
    if plan.stops.is_empty() {
      <ol class="method">
        <li>
          "Click the figure to mark stops for the needle. It sews straight from each to the next, and has to pass over every pin."
        </li>
        <li>
          "It sews through " <em>"everything"</em> " in its way, so add pauses to let things go by."
        </li>
        <li>"Press the treadle."</li>
      </ol>
    } else {
      <data_table.Table table={@table} label="Your route" cards={false}>
        view cell(line, field) {
          match field {
            "number" => <div class="stop-buttons">
              <StopButton number={line.number}/>
              if plan.can_add_after(line.number - 1) { <AddButton number={line.number}/> }
            </div>
            "arrives" => <Arrival tick={line.arrives} is_missed={line.is_missed}/>
            else => <PauseControls number={line.number} pause={line.pause}/>
          }
        }
      </data_table.Table>
    }
  </section>
}

view OtherLegButton() {
  <button
    class="link other-leg"
    disabled={not plan.can_add_other_leg()}
    on.click={plan.add_other_leg()}
  >
    "Same on the other leg"
  </button>
  if first_without_image(plan.stops) is some(index) {
    <p class="remark">"The mirror image of stop {index + 1} is out of the machine’s reach."</p>
  }
}

view StopButton(number: Int) {
  <button
    class="plain stop-number"
    aria-label="Show stop {number}"
    aria-current={if plan.selected == number - 1 { "true" }}
    on.click={plan.select(number - 1)}
  >
    "{number}"
  </button>
}

view AddButton(number: Int) {
  <button
    class="icon small ghost"
    aria-label="Add a stop after stop {number}"
    data-tip="Add a stop after this one"
    on.click={plan.add_stop_after(number - 1)}
  >
    <Icon name={icons.list_plus}/>
  </button>
}

view Arrival(tick: Int, is_missed: Bool) {
  <span class="arrival">
    "{seconds_at(tick).to_fixed(1)} s"
    if is_missed {
      ", "
      <em>
        if tick < plan.last_tick { "waits too long" } else { "too late" }
      </em>
    }
  </span>
}

view PauseControls(number: Int, pause: Int) {
  <div class="pause">
    <button
      class="icon small"
      aria-label="Pause less at stop {number}"
      disabled={pause == 0}
      on.click={plan.adjust_stop(number - 1, seconds: -1)}
    >
      <Icon name={icons.minus}/>
    </button>
    <span>"{pause} s"</span>
    <button
      class="icon small"
      aria-label="Pause longer at stop {number}"
      disabled={pause == longest_pause}
      on.click={plan.adjust_stop(number - 1, seconds: 1)}
    >
      <Icon name={icons.plus}/>
    </button>
    <button
      class="icon small ghost"
      aria-label="Remove stop {number}"
      on.click={plan.remove_stop(number - 1)}
    >
      <Icon name={icons.x}/>
    </button>
  </div>
}
