// The customer stands up and walks off, along with all that he's now joined to.
import math { pi }
import ../art/geometry { Frame, Point, ease }
import ./fitting { Fitting, widest_sag }
import ./joins { Catch }
import ./outcome { Outcome }
import ./pose { Bend, Pose, floor, standing }
import ./puppet { Layer, Limb, layers_of }
import ./threads { holes_in }
import ./timetable { goes_with, is_carried }

const rising_time = 1.2
const walking_time = 2.6
pub const leaving_time = rising_time + walking_time

const rise = Point(0, -126)
const doorway = 200.0
const walk = Point(320, 0)
const paces = 5.0

// The scene at `seconds` after the end of the timetable.
pub fn departure_at(seconds: F64, fitting: Fitting, result: Outcome) -> List<Layer> {
  risen = ease(seconds / rising_time)
  walked = ((seconds - rising_time) / walking_time).clamp(0.0, 1.0)
  customer = customer_at(risen, walked, fitting, result)
  var scene = fitting.among_props(customer, F64(fitting.timetable.leaves_at))
  for edit layer in scene {
    if layer.thing != :customer and not layer.thing.is_worn() { clear_away(edit layer, risen) }
  }

  // Each catch comes after its holder, so the holder is already in its place.
  for caught in result.catches {
    as_sewn = result.sewing.scene_met_at(caught.join.tick, fitting)
    haul(edit scene, caught, as_sewn, risen, 0.09 + 0.05 * stride(walked))
  }

  scene
}

// This swings between 1 and -1, as one foot is lifted and then the other.
fn stride(walked: F64) -> F64 { (walked * paces * pi).sin() }

fn customer_at(risen: F64, walked: F64, fitting: Fitting, result: Outcome) -> List<Layer> {
  seated = fitting.timetable.pose_at(F64(fitting.timetable.leaves_at))

  // A man whose legs are sewn together has to hop.
  (upright, bounce) = if result.has_one_leg() {
    (standing, 46.0)
  } else {
    (stepping(stride(walked)), 5.0)
  }

  var layers = layers_of(
    fitting.outfit,
    seated + (upright - seated) * risen,
    limb => sag_of(limb, result) * risen,
  )
  offset = rise * risen + walk * walked - Point(0, stride(walked).abs() * bounce)
  for edit layer in layers { layer.frame.origin += offset }
  layers
}

fn stepping(swing: F64) -> Pose {
  lifted = Bend(Point(34, -22), Point(22, -34))
  Pose {
    ..standing,
    lean: swing * -0.04,
    gaze: 1.0,
    left_leg: standing.left_leg + lifted.on_left() * max(-swing, 0.0),
    right_leg: standing.right_leg + lifted * max(swing, 0.0),
  }
}

// A seam that's still mostly pins falls open as he stands.
fn sag_of(limb: Limb, result: Outcome) -> F64 {
  open = result.open_pins.count(pin => pin.limb == limb and pin.piece == limb.inner)
  if open > 3 { widest_sag } else { 0.0 }
}

// Whatever was in his hands ends up on the floor, and whatever is in the street makes way for him.
fn clear_away(edit layer: Layer, share: F64) {
  if is_carried(layer.thing) { layer.frame.origin.y += (floor - layer.lowest()) * share }
  if layer.frame.origin.x > doorway { layer.frame.origin.x += 300.0 * share }
}

// Hangs a thing from its holder, by the stitch that joined them.
fn haul(edit scene: List<Layer>, caught: Catch, as_sewn: [Layer], share: F64, tilt: F64) {
  stitch = caught.join.at.point()
  hole = holes_in(as_sewn, stitch, stitch)
      .last_where(it => as_sewn[it.layer].thing == caught.holder)
    else panic("a join's stitch didn't go through its holder")
  hook = scene[hole.layer].frame.place(hole.at)
  for index, layer in as_sewn {
    if not goes_with(layer.thing, caught.thing) { continue }

    // The far end is tipped up, so that it doesn't dig into the floor.
    hung = Frame(hook, tilt: if layer.frame.origin.x > stitch.x { -tilt } else { tilt })
    target = hung.moved_to(-stitch).carry(layer.frame)
    scene[index].frame += (target - scene[index].frame) * share
  }
}
