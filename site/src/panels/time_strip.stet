// A tape measure of seconds. It compares the customer's time with the needle's, and is a slider.
import ../rules/route { Visit, seconds_at, ticks_per_second }
import ../rules/timetable { Timetable }

pub view TimeStrip(published: Timetable, visits: [Visit], tick: Int, on.show: Int) {
  live last_tick = published.leaves_at * ticks_per_second
  live time = "{seconds_at(tick).to_fixed(1)} s"

  <div class="time-strip">
    <div class="tape" aria-hidden="true">
      for entry in published.entries[1..] key entry.second {
        start = entry.second * ticks_per_second
        <Span class="moving" from={start} to={start + ticks_per_second} whole={@last_tick}/>
      }
      for second in 0..published.leaves_at {
        <b style.left="{percent(second, published.leaves_at)}%">
          if second % 2 == 0 { "{second}" }
        </b>
      }
      for index, visit in visits key index {
        if index > 0 {
          <Span
            class="sewing"
            from={visits[index - 1].leaves}
            to={visit.arrives}
            whole={@last_tick}
          />
        }
        if visit.leaves > visit.arrives {
          <Span class="pausing" from={visit.arrives} to={visit.leaves} whole={@last_tick}/>
        }
      }
      <i class="playhead" style.left="{percent(tick, @last_tick)}%"><span>{@time}</span></i>
    </div>
    <input
      type="range"
      aria-label="Moment shown"
      aria-valuetext={@time}
      min="0"
      max={@last_tick}
      value={tick}
      on.input={on.show(value)}
    />
  </div>
}

view Span(from: Int, to: Int, whole: Int, ...i) {
  <i ... style.left="{percent(from, whole)}%" style.right="{percent(whole - to, whole)}%"></i>
}

fn percent(part: Int, whole: Int) -> F64 {
  (100.0 * F64(part) / F64(whole)).clamp(0.0, 100.0).round_to(2)
}
