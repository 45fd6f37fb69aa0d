// Marking out the route on the figure, by the pointer or the keys.
import ../art/geometry { Point }
import ../rules/drafting { Draft, stop_near, take_hold }
import ./plan

const mouse_snap = 14.0
const finger_snap = 24.0
const key_step = 8

// The route isn't changed until the pointer is let go, so a drag can be called off.
data Drag { pointer: Int, start: Point, draft: Draft, has_moved: Bool = false }

var drag: Drag? = none

// Where the next stop would go.
pub var aim: Point? = none

pub live is_dragging = @drag is not none
pub live stops = @drag?.draft.stops else plan.stops
pub live selected = if @drag is some(it) { some(it.draft.held) } else { plan.selected }

fn pin_places() -> List<Point> {
  plan.exercise.fitting.pins().map(pin => pin.place_in(plan.scene))
}

fn snap_for(event: PointerEvent) -> F64 {
  if event.touch { finger_snap } else { mouse_snap }
}

pub fn press(point: Point, event: PointerEvent) {
  if event.button != 0 or @is_dragging { return }
  draft = take_hold(plan.stops, point, pin_places(), snap_for(event))
  @drag = Drag { pointer: event.id, start: point, draft }
  @aim = none
}

pub fn move(point: Point, event: PointerEvent) {
  if @drag is none and not event.touch {
    @aim = stop_near(point, pin_places(), mouse_snap).at.point()
  }

  pins = pin_places()
  if edit @drag is some(held) and held.pointer == event.id {
    // A hand wobbles as it clicks, and that shouldn't move the stop.
    if (point - held.start).length() > snap_for(event) / 2.0 { held.has_moved = true }
    if held.has_moved { held.draft.move_to(point, pins, snap_for(event)) }
  }
}

pub fn release(event: PointerEvent) {
  if @drag?.pointer != event.id { return }
  if @drag.take() is some(done) { plan.set_route(done.draft.stops, done.draft.held) }
}

pub fn stop_aiming() { @aim = none }

pub fn put_down() {
  @drag = none
  @aim = none
}

// The arrows move the aim, or with Shift the selected stop, and Enter marks a stop at the aim.
pub fn press_key(event: KeyEvent) {
  match event.key {
    "ArrowLeft" => nudge(-key_step, 0, event.shift)
    "ArrowRight" => nudge(key_step, 0, event.shift)
    "ArrowUp" => nudge(0, -key_step, event.shift)
    "ArrowDown" => nudge(0, key_step, event.shift)
    "Enter" => plan.add_stop(stop_near(aim_for_keys(), pin_places(), mouse_snap))
    else => return
  }

  @drag = none
  event.prevent_default()
}

fn aim_for_keys() -> Point { @aim else plan.stops.last()?.at.point() else pin_places()[0] }

fn nudge(right: Int, down: Int, moves_stop: Bool) {
  if not moves_stop {
    @aim = stop_near(aim_for_keys() + Point(F64(right), F64(down)), [], 0).at.point()
  } else if plan.selected is some(index) {
    plan.adjust_stop(index, right: right, down: down)
  }
}
