import ../art/geometry { Point }
import ../route_helpers { Trial, each_customer, route_from, scribbled_trials, scribbles, trials }
import ../rules/departure { departure_at, leaving_time, left_behind, would_be_hidden }
import ../rules/joins { Stitch }
import ../rules/pose { floor }
import ../rules/puppet { extent_of }
import ../rules/route { Pause, Route, seconds_at, steps_of, stop, ticks_per_second }
import ../rules/things { Thing }
import ../rules/threads { holes_in, stretched_thread, traces_of }

test "a clean solution allows for an unsteady hand" {
  exercise = each(Chapter.all).exercise
  (right, down) = each((3, 3), (-3, 3), (3, -3), (-3, -3))
  shaky = exercise.solution.map(it => stop(it.at.x + right, it.at.y + down, pause: it.pause))
  expect outcome_of(exercise.fitting, shaky).is_clean()
}

test "the book's routes aren't clean without their pauses" {
  exercise = each(Chapter.all).exercise
  expect not outcome_of(exercise.fitting, exercise.solution.map(it => stop(it.at.x, it.at.y)))
    .is_clean()
}

test "an order isn't filled by more than was asked for, or less, or with the seams open" {
  both = outcome_of(clerk.exercise.fitting, clerk.exercise.special_solution)
  expect both.delivers([:bicycle, :newspaper])
  expect not both.delivers([:bicycle]) and not both.delivers([:bicycle, :chair])
  unfinished = outcome_of(clerk.exercise.fitting, clerk.exercise.special_solution[..2])
  expect unfinished.acquired() == [:newspaper] and not unfinished.delivers([:newspaper])
}

test "no stitch closes a tight seam's pin while its knee is below the lap" {
  fitting = each_customer().fitting
  for seam in fitting.seams {
    :tight(limb) = seam else continue
    for tick in 0..fitting.timetable.leaves_at * ticks_per_second {
      pose = fitting.timetable.pose_at(seconds_at(tick))
      if (if limb.is_left { pose.left_leg } else { pose.right_leg }).joint.y < 0.0 { continue }
      scene = fitting.scene_at(seconds_at(tick), [])
      for pin in seam.pins() {
        nearby =
          List.filled_by(49, n => pin.place_in(scene) + Point(F64(n % 7 - 3), F64(n / 7 - 3)) * 4.0)
        expect not nearby.any(point => pin.is_closed_by(point, scene))
      }
    }
  }
}

fn expect_all_to_leave(trial: Trial) {
  Trial { fitting, stops, result } = trial
  scene = departure_at(leaving_time, fitting, result)
  just_risen = departure_at(1.2, fitting, result)
  thread = stretched_thread(traces_of(result.sewing, fitting, steps_of(stops)), scene)
  for caught in result.catches {
    stitch = caught.join.at.point()
    holes = holes_in(result.sewing.scene_met_at(caught.join.tick, fitting), stitch, stitch)
    ends = [caught.thing, caught.holder]
      .filter_map(thing => holes.last_where(hole => scene[hole.layer].thing == thing))
      .map(hole => scene[hole.layer].frame.place(hole.at))
    is_on_thread = (ends[0] - ends[1]).length() <= 5.0 or thread.contains(ends[0].svg())
    lowest = extent_of(scene.filter(layer => layer.thing == caught.thing)).bottom
    if would_be_hidden(caught) {
      expect is_on_thread
    } else if lowest.is_near(floor, 0.001) {
      // The floor holds it up, straight above its stitch.
      expect is_on_thread and ends[0].x.is_near(ends[1].x, 0.001) and ends[0].y < ends[1].y + 0.001
    } else {
      expect (ends[0] - ends[1]).length() < 0.001
    }

    // He walks 290 units once he's up, and so must all that he has caught.
    travel = [just_risen, scene].map(
      layers => extent_of(layers.filter(layer => layer.thing == caught.thing)).left
    )
    expect (travel[1] - travel[0]).is_near(290, 1)
  }
}

test "whatever the route, each thing leaves with him, on its stitch or its thread" (
  chapter: Chapter,
  numbers: List<(i8, i8, u8)>,
  seed: u32,
) {
  drawn = route_from(numbers, 2, middle: 60)
  for trial in trials(chapter, seed, it => [drawn] + scribbles(it.fitting, seed, 4)) {
    expect_all_to_leave(trial)
  }
}

// What leaves the shop, worked out from the stitches alone.
fn tied_to_him(stitches: [Stitch]) -> Set<Thing> {
  var tied = Set.of(Thing.all.filter(thing => thing.is_worn() or thing == :customer))
  for _ in Thing.all {
    for stitch in stitches {
      if not stitch.through.any(thing => tied.has(thing)) { continue }
      for thing in stitch.through { _ = tied.add(thing) }
    }
  }

  if tied.has(:pagne) { _ = tied.add(:friend) }
  if tied.has(:goat_coat) { _ = tied.add(:goat) }
  tied
}

test "whatever the route, just what's sewn to him walks off, with whoever is wearing it" (
  chapter: Chapter,
  seed: u32,
) {
  for Trial { fitting, result, .. } in scribbled_trials(chapter, seed, 4) {
    tied = tied_to_him(result.sewing.stitches)
    just_risen = departure_at(1.2, fitting, result)
    scene = departure_at(leaving_time, fitting, result)

    // Stitches find their layers by position, so those can't change as he stands.
    expect scene.map(it => it.drawing) == fitting.scene_at(0.0, []).map(it => it.drawing)
    for index, layer in scene {
      if layer.thing.is_worn() or layer.thing == :customer { continue }
      travel = layer.frame.origin.x - just_risen[index].frame.origin.x
      expect if tied.has(layer.thing) { travel.is_near(290, 1) } else { travel == 0.0 }
    }
  }
}

test "whatever the route, just what isn't sewn to him fades" (chapter: Chapter, seed: u32) {
  for trial in scribbled_trials(chapter, seed, 4) {
    tied = tied_to_him(trial.result.sewing.stitches)
    expect left_behind(trial.result) == Thing.all.filter(thing => not tied.has(thing))
  }
}

// A prop that the first line leaves out would never appear, whatever the later lines say of it.
test "he can keep each timetable: its lines are in order, and move only props that are there" {
  timetable = each_customer().fitting.timetable
  first = timetable.entries[0]
  expect first.second == 0
  for index, entry in timetable.entries {
    expect entry.second < (timetable.entries.get(index + 1)?.second else timetable.leaves_at)
    expect entry.moves.all(move => first.moves.any(it => it.prop == move.prop))
  }
}

test "a chair that's sewn to a crossed ankle is dragged along the floor" {
  stops: Route = [stop(-36, -7), stop(-6, 95), stop(-81, -88)]
  expect_all_to_leave(Trial(traveller.exercise.fitting, stops))
}

test "whatever the route, each stitch goes through what the figure shows there, and nobody" (
  chapter: Chapter,
  numbers: List<(i8, i8, u8)>,
  seed: u32,
) {
  for trial in trials(chapter, seed, _ => [route_from(numbers, 2, middle: 60)]) {
    sewing = trial.result.sewing
    for stitch in sewing.stitches {
      shown = trial.fitting.scene_at(F64(stitch.tick) / 5.0, sewing.closed_by(stitch.tick - 1))
      under = shown.filter(layer => layer.covers(stitch.at.point())).map(layer => layer.thing)
      expect stitch.through == under.reversed()
      expect not under.any(thing => thing is :customer | :friend | :hen | :goat)
    }
  }
}

// What a single stitch at (x, y) goes through at this second, or none if the tailor holds it.
fn one_stitch(chapter: Chapter, second: Pause, x: Int, y: Int) -> List<Thing>? {
  sewing = outcome_of(chapter.exercise.fitting, [stop(x, y, pause: second)]).sewing
  expect sewing.stitches.size + sewing.held.size == 1
  sewing.stitches.first()?.through
}

test "the tailor spares Afi's face, arm and foot, and sews her skirt" {
  expect one_stitch(:clerk, 0, 430, -185) is none
  expect one_stitch(:clerk, 0, 364, -55) is none
  expect one_stitch(:clerk, 0, 414, 200) is none
  expect one_stitch(:bridegroom, 18, 200, -185) is none
  expect one_stitch(:clerk, 0, 430, -20) == [:pagne]
}

test "the tailor spares the hen and the goat, and sews the goat's coat" {
  expect one_stitch(:egg_merchant, 0, -128, 0) is none
  expect one_stitch(:egg_merchant, 4, -128, 0) == [:patch, :left_outer]
  expect one_stitch(:traveller, 0, 270, 85) is none
  expect one_stitch(:traveller, 0, 380, 130) == [:goat_coat]
}

test "the tailor spares a goat's leg that's out of sight behind the customer's" {
  expect one_stitch(:traveller, 5, 126, 175) is none
  expect one_stitch(:traveller, 15, 126, 175) == [:right_inner]
}

test "a shoe that's sewn to its trouser leg spoils work that's otherwise clean" {
  exercise = traveller.exercise
  var stops = copy exercise.solution
  (shoe, index, x) = each((Thing.left_shoe, 2, -139), (Thing.right_shoe, 6, 139))
  stops.insert(index, stop(x, 181))
  result = outcome_of(exercise.fitting, stops)
  expect result.open_pins.is_empty() and result.acquired().is_empty() and not result.is_clean()
  expect result.mishaps().map(join => join.second) == [shoe, shoe]
}

test "a thing that's caught in the last second still leaves with him" {
  result = outcome_of(bridegroom.exercise.fitting, [stop(-100, 48, pause: 27)])
  expect result.acquired() == [:chair]
}
