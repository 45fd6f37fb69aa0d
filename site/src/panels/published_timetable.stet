// The customer's timetable. Choosing a line shows it in the figure.
import fields
import extra/data_table
import ../rules/route { ticks_per_second }
import ../rules/timetable { Timetable }

data Line { second: Int, words: Text }
Line is fields.Fields

fn lines_of(published: Timetable) -> List<Line> {
  published.entries.map(entry => Line { second: entry.second, words: entry.words })
    + [Line { second: published.leaves_at, words: "Stands up and leaves, sewn or not." }]
}

// A movement takes a second, and it's the pose at the end of it that's worth seeing.
fn Line.tick_to_show(self) -> Int {
  if @second == 0 { 0 } else { (@second + 1) * ticks_per_second }
}

pub view PublishedTimetable(published: Timetable, tick: Int, on.show: Int) {
  live lines = lines_of(published)
  live current = @lines.last_where(line => line.second * ticks_per_second <= tick)
  live columns = [
    data_table.column("second", "From", sortable: false),
    data_table.column("words", "The customer", sortable: false),
  ]
  live table = data_table.table(@lines, line => "{line.second}", @columns)

  <section class="timetable">
    <h3>"Timetable"</h3>
    <data_table.Table table={@table} label="Timetable" cards={false}>
      view cell(line, field) {
        if field == "second" {
          "{line.second} s"
        } else {
          <button
            class="plain"
            aria-current={if @current == line { "time" }}
            on.click={on.show(line.tick_to_show())}
          >
            {line.words}
          </button>
        }
      }
    </data_table.Table>
  </section>
}
