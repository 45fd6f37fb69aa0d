// Reads a timetable's words as a player would, and compares them with its scenes.
import ../art/geometry { Point }
import ../book/staging { entry, stand }
import ../route_helpers { plain_fitting }
import ../rules/fitting { things_under }
import ../rules/pose { Bend, Pose, floor }
import ../rules/puppet { Layer, Limb, Side, extent_of }
import ../rules/seams { Seam }
import ../rules/things { Thing }
import ../rules/timetable { Prop, Timetable, goes_with }
import ./fidgets { Fidget }

fn noun(prop: Prop) -> Text {
  if prop == :pagne { "Afi" } else { " {prop.name}" }
}

fn lies_across(thing: Thing, limb: Limb, scene: [Layer]) -> Bool {
  pins = Seam.plain(limb).pins().map(pin => pin.place_in(scene))
  List
    .filled_by(41, step => pins[0] + (pins[pins.size - 1] - pins[0]) * (F64(step) / 40.0))
    .any(point => things_under(point, scene).has(thing))
}

// Whether it stands on the floor, lies on his trousers, or is in his hand.
fn is_supported(layer: Layer, scene: [Layer]) -> Bool {
  hands = scene
    .filter(it => it.drawing == :forearm)
    .flat_map(
      arm => List.filled_by(
        35,
        n => arm.frame.place(Point(F64(66 + n / 5 * 5), F64(n % 5 * 6 - 15))),
      )
    )
  extent_of(scene.filter(it => goes_with(it.thing, layer.thing))).bottom.is_near(floor, 8)
    or (layer.thing is :hen | :football
      and things_under(layer.frame.origin, scene).any(thing => thing.is_trousers()))
    or hands.any(point => layer.covers(point))
}

fn leg_on(side: Side, pose: Pose) -> Bend {
  if side == :left { pose.left_leg } else { pose.right_leg }
}

fn is_crossed(pose: Pose) -> Bool { pose.right_leg.end.x < 0.0 }
fn is_raised(side: Side, pose: Pose) -> Bool { leg_on(side, pose).joint.y < 0.0 }

fn expect_true_sentence(sentence: Str, pose: Pose, scene: [Layer]) {
  // Afi is the subject only if she has brought nothing.
  subject = Prop.all.last_where(prop => prop != :chair and sentence.contains(noun(prop)))?.thing
    else :customer
  for side in Side.all {
    if sentence.contains("{side.name} thigh") or sentence.contains("his lap") {
      expect lies_across(subject, side.thigh, scene)
    }

    if sentence.contains("{side.name} shin") { expect lies_across(subject, side.shin, scene) }
    if sentence.contains("{side.name} knee") {
      expect is_raised(side, pose) != sentence.contains("Lowers")
    }
  }

  if sentence.contains("his legs") { expect is_crossed(pose) != sentence.contains("Uncrosses") }
  place = scene.filter(layer => layer.thing == subject)[0].frame.origin
  if sentence.contains("under the chair") { expect place == Point(0, floor) }
  if sentence.contains("the door") { expect place.x > 300.0 }

  // Any other sentence about a thing says that it's out of the way.
  if subject != :customer and not ["thigh", "shin", "lap"].any(part => sentence.contains(part)) {
    expect not Limb.all.any(limb => lies_across(subject, limb, scene))
  }
}

// Each line names just what moves then, and says where it goes. Nothing is left in the air.
pub fn expect_true_timetable(timetable: Timetable) {
  fitting = plain_fitting([], timetable)
  for index, line in timetable.entries {
    (start, end) = (F64(line.second), F64(line.second + min(index, 1)))
    (before, after) = (fitting.scene_at(start, []), fitting.scene_at(end, []))
    (was, pose) = (timetable.pose_at(start), timetable.pose_at(end))
    expect line.words.ends_with(".")
    for sentence in line.words.split('.') { expect_true_sentence(sentence, pose, after) }

    var has_moved_what_he_holds = false
    for position, layer in after {
      prop = Prop.all.first_where(it => it.thing == layer.thing and it != :chair) else continue
      expect is_supported(layer, after)
      has_moved = (
        layer.frame.place(Point(0, -50)) - before[position].frame.place(Point(0, -50))
      ).length() > 1.0
      if index > 0 { expect has_moved == line.words.contains(noun(prop)) }
      if has_moved and prop.is_in_front and prop != :hen { has_moved_what_he_holds = true }
    }

    if index == 0 { continue }
    expect (is_crossed(was) != is_crossed(pose)) == line.words.contains("his legs")
    for side in Side.all {
      expect (is_raised(side, was) != is_raised(side, pose))
        == line.words.contains("{side.name} knee")
    }

    if not has_moved_what_he_holds {
      expect ((was.left_arm, was.right_arm) != (pose.left_arm, pose.right_arm))
        == line.words.contains(" hand")
    }
  }
}

pub fn expect_to_hinder_as_it_says(fidget: Fidget) {
  for (first, second) in [(fidget.idle, fidget.busy), (fidget.busy, fidget.idle)] {
    timetable = Timetable {
      entries: [
        entry(
          0,
          "Sits. {first.opening}".trim(),
          first.pose,
          moves: [stand(:chair, 0)] + first.moves,
        ),
        entry(2, second.words, second.pose, moves: second.moves),
      ],
      leaves_at: 4,
    }

    expect_true_timetable(timetable)

    // It either moves a limb, or puts something across its seam.
    fitting = plain_fitting([], timetable)
    thing = first.moves.first()?.prop.thing else :customer
    has_moved_a_leg = Side.all.any(side => leg_on(side, first.pose) != leg_on(side, Pose {}))
    for limb in fidget.limbs {
      expect (has_moved_a_leg or lies_across(thing, limb, fitting.scene_at(0.0, [])))
        == (first == fidget.busy)
    }
  }
}
