// The customer stands up and walks off, along with all that he's now joined to.
import math { pi }
import ../art/geometry { Extent, Frame, Point, ease }
import ./fitting { Fitting, widest_sag }
import ./joins { Catch }
import ./outcome { Outcome }
import ./pose { Bend, Pose, floor, standing }
import ./puppet { Layer, Limb, extent_of, layers_of }
import ./things { Thing, is_his_clothing }
import ./threads { holes_in }
import ./timetable { goes_with, is_carried }

const rising_time = 1.2
const walking_time = 2.6
pub const leaving_time = rising_time + walking_time

const rise = Point(0, -126)
const doorway = 200.0
const walk = Point(290, 0)
const paces = 5.0

// How much of the way he has walked, `seconds` after the end of the timetable.
pub fn walked_by(seconds: F64) -> F64 { ((seconds - rising_time) / walking_time).clamp(0.0, 1.0) }

// What stays in the shop, and so fades from the figure.
pub fn left_behind(outcome: Outcome) -> List<Thing> {
  claim every thing: Thing {
    result.has(thing) != match thing {
      :customer => true
      :friend => outcome.acquired().has(:pagne)
      :goat => outcome.acquired().has(:goat_coat)
      :hen => false
      else => is_his_clothing(thing) or outcome.acquired().has(thing)
    }
  }

  acquired = outcome.acquired()
  prove every thing in acquired { not thing.is_alive() }
  prove every thing: Thing { Thing.all.has(thing) }
  Thing.all.filter(
    thing => not thing.is_part_of_him() and not acquired.any(it => goes_with(thing, it))
  )
}

// The scene at `seconds` after the end of the timetable.
pub fn departure_at(seconds: F64, fitting: Fitting, result: Outcome) -> List<Layer> {
  risen = ease(seconds / rising_time)
  walked = walked_by(seconds)
  customer = customer_at(risen, walked, fitting, result)
  var scene = fitting.among_props(customer, F64(fitting.timetable.leaves_at))
  for edit layer in scene {
    if not layer.thing.is_part_of_him() { clear_away(edit layer, risen) }
  }

  // Each catch comes after its holder, so the holder is already in its place.
  var procession = Procession { middle: walk.x * walked }
  for caught in result.catches {
    as_sewn = result.sewing.scene_met_at(caught.join.tick, fitting)
    var hung = hang(caught, as_sewn, scene, 0.07 + 0.04 * stride(walked))
    if would_be_hidden(caught) {
      // The width is taken as it was sewn, so that a thing doesn't change sides as it swings.
      sewn = extent_of(as_sewn.filter(layer => goes_with(layer.thing, caught.thing)))
      procession.add(edit hung, sewn.right - sewn.left, caught.join.at.x > 0)
    }

    keep_in_view(edit hung, procession.middle)
    for edit layer in scene {
      target = hung.first_where(it => it.thing == layer.thing) else continue
      layer.frame += (target.frame - layer.frame) * risen
    }
  }

  scene
}

// This swings between 1 and -1, as one foot is lifted and then the other.
fn stride(walked: F64) -> F64 { (walked * paces * pi).sin() }

fn customer_at(risen: F64, walked: F64, fitting: Fitting, result: Outcome) -> List<Layer> {
  seated = fitting.timetable.pose_at(F64(fitting.timetable.leaves_at))

  // A man whose legs are sewn together has to hop.
  (upright, bounce) = if result.has_one_leg() {
    (standing, 46.0)
  } else {
    (stepping(stride(walked)), 5.0)
  }

  closed = fitting.pins().filter(pin => result.sewing.has_closed(pin))
  var layers = layers_of(
    fitting.outfit,
    seated + (upright - seated) * risen,
    limb => fitting.sag(limb, seated, closed) * (1.0 - risen) + sag_of(limb, result) * risen,
    risen: risen,
  )
  offset = rise * risen + walk * walked - Point(0, stride(walked).abs() * bounce)
  for edit layer in layers { layer.frame.origin += offset }
  layers
}

fn stepping(swing: F64) -> Pose {
  lifted = Bend(Point(34, -22), Point(22, -34))
  Pose {
    ..standing,
    lean: swing * -0.04,
    gaze: 1.0,
    left_leg: standing.left_leg + lifted.on_left() * max(-swing, 0.0),
    right_leg: standing.right_leg + lifted * max(swing, 0.0),
  }
}

// A seam that's still mostly pins falls open as he stands.
fn sag_of(limb: Limb, result: Outcome) -> F64 {
  open = result.open_pins.count(pin => pin.limb == limb and pin.piece == limb.inner)
  if open > 3 { widest_sag } else { 0.0 }
}

// Whatever was in his hands ends up on the floor, and whatever is in the street makes way for him.
fn clear_away(edit layer: Layer, share: F64) {
  if is_carried(layer.thing) {
    layer.frame.origin.y += (floor - extent_of([layer]).bottom) * share
  }

  if layer.frame.origin.x > doorway { layer.frame.origin.x += 270.0 * share }
}

// The layers of a thing, as it hangs from its holder by the stitch that joined them.
fn hang(caught: Catch, as_sewn: [Layer], scene: [Layer], tilt: F64) -> List<Layer> {
  stitch = caught.join.at.point()
  hole = holes_in(as_sewn, stitch, stitch)
      .last_where(it => as_sewn[it.layer].thing == caught.holder)
    else panic("a join's stitch didn't go through its holder")
  hook = scene[hole.layer].frame.place(hole.at)
  as_sewn.filter(layer => goes_with(layer.thing, caught.thing)).map(layer => {
    // The far end is tipped up, as it would be by a tug.
    tipped = Frame(hook, tilt: if layer.frame.origin.x > stitch.x { -tilt } else { tilt })
    layer.placed(tipped.moved_to(-stitch).carry(layer.frame))
  })
}

// A chair is wider than he is, and is best left where he sat on it.
pub fn would_be_hidden(caught: Catch) -> Bool {
  not is_carried(caught.thing) and not (caught.thing == :chair and caught.holder.is_worn())
}

// Things that would be hidden behind him trail beside him on their threads instead. `left` and
// `right` are how far it is from his middle to the next free place.
type Procession { middle: F64, left: F64 = 110.0, right: F64 = 96.0 }

fn Procession.add(edit self, edit layers: List<Layer>, width: F64, prefers_right: Bool) {
  extent = extent_of(layers)
  goes_right = prefers_right and @right + width <= room.right
  across = if goes_right { @middle + @right - extent.left } else { @middle - @left - extent.right }
  if goes_right { @right += width } else { @left += width }
  for edit layer in layers { layer.frame.origin.x += across }
}

// The space that the last figure has for what he leaves with. Its sides are measured from his
// middle.
const room = Extent { left: -780.0, right: 490.0, top: -490.0, bottom: floor }

// A thing that would hang through the floor or out of the figure stops there, and the thread gives.
fn keep_in_view(edit layers: List<Layer>, middle: F64) {
  extent = extent_of(layers)
  shift = Point(
    max(middle + room.left - extent.left, 0.0) + min(middle + room.right - extent.right, 0.0),
    max(room.top - extent.top, 0.0) + min(room.bottom - extent.bottom, 0.0),
  )
  for edit layer in layers { layer.frame.origin += shift }
}
