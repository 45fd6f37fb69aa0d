import site
import ./figure/plate { Plate }
import ./panels/published_timetable { PublishedTimetable }
import ./panels/route_table { RouteTable }
import ./panels/pedals { Pedals }
import ./panels/report { Report }
import ./state/plan
import ./state/treadle

const config = site.Config { base: "./" }

view Page() {
  <div class="book light">
    <header class="masthead">
      <hgroup>
        <p>"A practical course, as taught in Lomé"</p>
        <h1>"Trousers While You Wait"</h1>
      </hgroup>
    </header>
    <main class="spread">
      <section class="brief">
        <h2><span>"Exercise {plan.chapter.number()}. "</span>{plan.exercise.title}</h2>
        <p>{plan.exercise.brief}</p>
      </section>
      <div class="bench">
        <Plate/>
        <Pedals/>
      </div>
      <div class="margin">
        if treadle.is_over { <Report/> }
        <PublishedTimetable
          published={plan.exercise.fitting.timetable}
          tick={pedals.shown_tick}
          on.show={pedals.inspect(value)}
        />
        if not treadle.is_over {
          <fieldset disabled={treadle.is_running}><RouteTable/></fieldset>
        }
      </div>
    </main>
  </div>
}
