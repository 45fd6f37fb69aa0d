import ../art/geometry { Point }
import ../rules/departure { departure_at, leaving_time }
import ../rules/route { seconds_at, stop, ticks_per_second }
import ../rules/threads { holes_in }

test "a clean solution allows for an unsteady hand" {
  exercise = each(Chapter.all).exercise
  (right, down) = each((3, 3), (-3, 3), (3, -3), (-3, -3))
  shaky = exercise.solution.map(it => stop(it.at.x + right, it.at.y + down, pause: it.pause))
  expect outcome_of(exercise.fitting, shaky).is_clean()
}

test "the book's routes aren't clean without their pauses" {
  exercise = each(Chapter.all).exercise
  expect not outcome_of(exercise.fitting, exercise.solution.map(it => stop(it.at.x, it.at.y)))
    .is_clean()
}

test "an order isn't filled by more than was asked for, or less, or with the seams open" {
  both = outcome_of(clerk.exercise.fitting, clerk.exercise.special_solution)
  expect both.delivers([:bicycle, :newspaper])
  expect not both.delivers([:bicycle]) and not both.delivers([:bicycle, :chair])
  unfinished = outcome_of(clerk.exercise.fitting, clerk.exercise.special_solution[..2])
  expect unfinished.acquired() == [:newspaper] and not unfinished.delivers([:newspaper])
}

test "no stitch closes a tight seam's pin while its knee is below the lap" {
  fitting = each(Chapter.all).exercise.fitting
  for seam in fitting.seams {
    :tight(limb) = seam else continue
    for tick in 0..fitting.timetable.leaves_at * ticks_per_second {
      pose = fitting.timetable.pose_at(seconds_at(tick))
      if (if limb.is_left { pose.left_leg } else { pose.right_leg }).joint.y < 0.0 { continue }
      scene = fitting.scene_at(seconds_at(tick), [])
      for pin in seam.pins() {
        nearby =
          List.filled_by(49, n => pin.place_in(scene) + Point(F64(n % 7 - 3), F64(n / 7 - 3)) * 4.0)
        expect not nearby.any(point => pin.is_closed_by(point, scene))
      }
    }
  }
}

test "whatever the route, each thing leaves hanging by the stitch that joined it" (
  chapter: Chapter,
  numbers: List<(i8, i8, u8)>,
) {
  fitting = chapter.exercise.fitting
  result = outcome_of(
    fitting,
    numbers.map(((x, y, pause)) => stop(Int(x) * 2 + 60, Int(y) * 2, pause: Int(pause) % 3)),
  )
  scene = departure_at(leaving_time, fitting, result)
  for caught in result.catches {
    stitch = caught.join.at.point()
    holes = holes_in(result.sewing.scene_met_at(caught.join.tick, fitting), stitch, stitch)
    ends = [caught.thing, caught.holder]
      .filter_map(thing => holes.last_where(hole => scene[hole.layer].thing == thing))
      .map(hole => scene[hole.layer].frame.place(hole.at))
    expect (ends[0] - ends[1]).length() < 0.001
  }
}
