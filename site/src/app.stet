import site
import widgets/floating
import widgets/tabs
import widgets/tooltips
import ./figure/plate { Plate }
import ./panels/exercise_text { Brief, ChapterTabs, Notes }
import ./panels/keyboard { KeyList }
import ./panels/pedals { Pedals }
import ./panels/published_timetable { PublishedTimetable }
import ./panels/report { Report }
import ./panels/route_table { RouteTable }
import ./panels/sharing { LinkWarning }
import ./panels/sound { SoundSwitch, Speaker, WebAudio }
import ./state/plan
import ./state/scrolling
import ./state/treadle
import ./state/turning

const config = site.Config { base: "./" }

with Speaker = WebAudio {}

view Page() {
  <main
    class="book light"
    on.keydown={keyboard.hear(event)}
    on.pointerdown={scrolling.note_press(event)}
  >
    <header class="masthead">
      <hgroup>
        <p>"A practical course, as taught in Lomé"</p>
        <h1>"Trousers While You Wait"</h1>
      </hgroup>
      <SoundSwitch/>
      <ChapterTabs/>
    </header>
    <LinkWarning/>
    <tabs.Panel id="exercises" class="spread">
      <Brief/>
      <div class="bench">
        <Plate/>
        <Pedals/>
      </div>
      <Margin/>
    </tabs.Panel>
    <tooltips.Tooltips placement={floating.Placement { side: :right, align: :center }}/>
  </main>
}

view Margin() {
  <div class="margin">
    if treadle.is_over { <Report/> }
    <PublishedTimetable
      published={plan.exercise.fitting.timetable}
      tick={pedals.shown_tick}
      on.show={turning.inspect(value)}
    />
    if not treadle.is_over {
      <fieldset disabled={treadle.is_running}><RouteTable/></fieldset>
    }
    <Notes/>
    <KeyList/>
  </div>
}
