// Each time that the page scrolls by itself, and the guard against the stray press that can follow.
import ../art/geometry { Point }
import ./chalk
import ./plan
import ./treadle

// When style.css has one column, the report starts below the screen.
task show_result {
  run while treadle.is_over

  if not Window.matches_media("(max-width: 56rem)") { return }
  await next_draw()
  Window.scroll_into_view("verdict")
  Window.scroll_into_view("figure")
}

// However a friend's route was unpicked, the whole figure is to be seen along with its warning.
task show_unpicked_link {
  run while treadle.clock is none

  if plan.is_borrowed { Window.scroll_into_view("figure") }
}

// The words come last, since they matter more if there's no room for the figure too.
pub fn show_customer() {
  Window.scroll_into_view("figure")
  Window.scroll_into_view("brief")
  Window.scroll_into_view("heading")
}

// The two halves of a double press are within this many milliseconds and pixels of each other.
const double_press_time = 500.0
const double_press_reach = 16.0

// When and where in the window the last press was that took hold of nothing.
var other_press: (F64, Point)? = none

fn place_in_window(event: PointerEvent) -> Point { Point(event.client_x, event.client_y) }

// The whole page calls this, once the figure has had its turn.
pub fn note_press(event: PointerEvent) {
  if not chalk.is_dragging { @other_press = (event.time_stamp, place_in_window(event)) }
}

// A button may scroll the figure under the pointer, and a double press on it mustn't mark a stop.
pub fn repeats_other_press(event: PointerEvent) -> Bool {
  (time, place) = @other_press else return false
  event.time_stamp - time < double_press_time
    and (place_in_window(event) - place).length() < double_press_reach
}
