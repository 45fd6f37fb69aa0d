import ../book/clerk { exercise }
import ../book/contents { Chapter }
import ../book/goalkeeper
import ../book/traveller
import ../route_helpers { Trial, each_customer, route_from, scribbled_trials, scribbles, trials }
import ./fitting { things_under }
import ./joins { Stitch }
import ./outcome { outcome_of }
import ./route { Route, Stop, steps_of, stop }
import ./things { Thing }
import ./threads { stretched_thread, traces_of }

fn final_layer(thing: Thing, stops: [Stop]) -> Layer {
  scene = departure_at(leaving_time, exercise.fitting, outcome_of(exercise.fitting, stops))
  scene.first_where(layer => layer.thing == thing) else panic("it isn't in the scene")
}

test "after clean work he walks off alone, and the newspaper is left on the floor" {
  expect final_layer(:yoke, exercise.solution).frame.origin.x.is_near(290, 0.01)
  expect extent_of([final_layer(:left_shoe, exercise.solution)]).bottom.is_near(floor, 3)
  expect final_layer(:chair, exercise.solution).frame == Frame(Point(0, floor))
  expect extent_of([final_layer(:newspaper, exercise.solution)]).bottom.is_near(floor, 0.01)
}

test "a newspaper that's sewn to him goes too" {
  origin = final_layer(:newspaper, exercise.special_solution).frame.origin
  expect origin.x > 220.0 and origin.y < -100.0
}

test "a tight seam that was never sewn is still open as he starts to rise" {
  fitting = goalkeeper.exercise.fitting
  scene = departure_at(0.0, fitting, outcome_of(fitting, []))
  expect things_under(Point(100, 37), scene) == [:customer]
}

test "whatever the route, he rises from just the scene that the sewing left" (
  chapter: Chapter,
  seed: u32,
) {
  for trial in trials(chapter, seed, it => scribbles(it.fitting, seed, 2) + [it.solution]) {
    Trial { fitting, result, .. } = trial
    seated = result.sewing.scene_met_at(fitting.timetable.leaves_at * 5, fitting)
    for index, layer in departure_at(0.0, fitting, result) { expect layer == seated[index] }
  }
}

test "his knee shows in a seam that's open from hip to ankle" {
  result = outcome_of(exercise.fitting, [stop(465, 141, pause: 2)])
  scene = departure_at(leaving_time, exercise.fitting, result)
  for y in 0..50 {
    expect things_under(Point(314, F64(y)), scene).first() == :customer
  }
}

// The points between a limb's seam and its inner piece, wherever that hangs, at which the scenery
// shows.
fn gaps_in(limb: Limb, scene: [Layer]) -> List<Point> {
  him = scene.filter(layer => layer.thing == :customer or layer.thing.is_worn())
  [outer, inner] = [limb.outer, limb.inner].filter_map(
    piece => him.first_where(it => it.limb == limb and it.thing == piece)?.frame
  ) else panic("a limb has two pieces")
  var gaps = List<Point>()
  for along in 0..(if limb.is_thigh { 130 } else { 162 }) {
    seam = Point(F64(along) + 0.5, 0)
    for share in [0.35, 0.5, 0.65] {
      point = outer.place(seam) + (inner.place(seam) - outer.place(seam)) * share
      if not him.any(layer => layer.covers(point)) { gaps.push(point) }
    }
  }

  gaps
}

test "whichever seams are open, nothing shows through his legs as he leaves" {
  set_time_limit(120s)
  book = each_customer(last_walk_in: 60)
  for cut in 0..book.solution.size {
    for stops in [book.solution[..cut], book.solution[cut..]] {
      result = outcome_of(book.fitting, stops)
      for seconds in [0.0, 0.3, 0.6, 0.9, 1.2, 1.5, 2.0, leaving_time] {
        scene = departure_at(seconds, book.fitting, result)
        for limb in Limb.all { expect gaps_in(limb, scene) == [] }
      }
    }
  }
}

fn expect_all_to_leave(trial: Trial) {
  Trial { fitting, stops, result } = trial
  scene = departure_at(leaving_time, fitting, result)
  just_risen = departure_at(1.2, fitting, result)
  thread = stretched_thread(traces_of(result.sewing, fitting, steps_of(stops)), scene)
  for caught in result.catches {
    stitch = caught.join.at.point()
    holes = holes_in(result.sewing.scene_met_at(caught.join.tick, fitting), stitch, stitch)
    ends = [caught.thing, caught.holder]
      .filter_map(thing => holes.last_where(hole => scene[hole.layer].thing == thing))
      .map(hole => scene[hole.layer].frame.place(hole.at))
    is_on_thread = (ends[0] - ends[1]).length() <= 5.0 or thread.contains(ends[0].svg())
    lowest = extent_of(scene.filter(layer => layer.thing == caught.thing)).bottom
    if would_be_hidden(caught) {
      expect is_on_thread
    } else if lowest.is_near(floor, 0.001) {
      // The floor holds it up, straight above its stitch.
      expect is_on_thread and ends[0].x.is_near(ends[1].x, 0.001) and ends[0].y < ends[1].y + 0.001
    } else {
      expect (ends[0] - ends[1]).length() < 0.001
    }

    // He walks 290 units once he's up, and so must all that he has caught.
    travel = [just_risen, scene].map(
      layers => extent_of(layers.filter(layer => layer.thing == caught.thing)).left
    )
    expect (travel[1] - travel[0]).is_near(290, 1)
  }
}

test "whatever the route, each thing leaves with him, on its stitch or its thread" (
  chapter: Chapter,
  numbers: List<(i8, i8, u8)>,
  seed: u32,
) {
  drawn = route_from(numbers, 2, middle: 60)
  for trial in trials(chapter, seed, it => [drawn] + scribbles(it.fitting, seed, 4)) {
    expect_all_to_leave(trial)
  }
}

test "a chair that's sewn to a crossed ankle is dragged along the floor" {
  stops: Route = [stop(-36, -7), stop(-6, 95), stop(-81, -88)]
  expect_all_to_leave(Trial(traveller.exercise.fitting, stops))
}

// What leaves the shop, worked out from the stitches alone.
fn tied_to_him(stitches: [Stitch]) -> Set<Thing> {
  var tied = Set.of(Thing.all.filter(thing => thing.is_worn() or thing == :customer))
  for _ in Thing.all {
    for stitch in stitches {
      if not stitch.through.any(thing => tied.has(thing)) { continue }
      for thing in stitch.through { _ = tied.add(thing) }
    }
  }

  if tied.has(:pagne) { _ = tied.add(:friend) }
  if tied.has(:goat_coat) { _ = tied.add(:goat) }
  tied
}

test "whatever the route, just what's sewn to him walks off, with whoever is wearing it" (
  chapter: Chapter,
  seed: u32,
) {
  for Trial { fitting, result, .. } in scribbled_trials(chapter, seed, 4) {
    tied = tied_to_him(result.sewing.stitches)
    just_risen = departure_at(1.2, fitting, result)
    scene = departure_at(leaving_time, fitting, result)

    // Stitches find their layers by position, so those can't change as he stands.
    expect scene.map(it => it.drawing) == fitting.scene_at(0.0, []).map(it => it.drawing)
    for index, layer in scene {
      if layer.thing.is_worn() or layer.thing == :customer { continue }
      travel = layer.frame.origin.x - just_risen[index].frame.origin.x
      expect if tied.has(layer.thing) { travel.is_near(290, 1) } else { travel == 0.0 }
    }
  }
}

test "whatever the route, just what isn't sewn to him fades" (chapter: Chapter, seed: u32) {
  for trial in scribbled_trials(chapter, seed, 4) {
    tied = tied_to_him(trial.result.sewing.stitches)
    expect left_behind(trial.result) == Thing.all.filter(thing => not tied.has(thing))
  }
}
