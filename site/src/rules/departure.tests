import ../book/clerk { exercise }
import ../book/contents { Chapter }
import ../book/goalkeeper
import ../route_helpers { Trial, each_customer, scribbles, trials }
import ./fitting { things_under }
import ./things { Thing }
import ./outcome { outcome_of }
import ./route { Stop, stop }

fn final_layer(thing: Thing, stops: [Stop]) -> Layer {
  scene = departure_at(leaving_time, exercise.fitting, outcome_of(exercise.fitting, stops))
  scene.first_where(layer => layer.thing == thing) else panic("it isn't in the scene")
}

test "after clean work he walks off alone, and the newspaper is left on the floor" {
  expect final_layer(:yoke, exercise.solution).frame.origin.x.is_near(290, 0.01)
  expect extent_of([final_layer(:left_shoe, exercise.solution)]).bottom.is_near(floor, 3)
  expect final_layer(:chair, exercise.solution).frame == Frame(Point(0, floor))
  expect extent_of([final_layer(:newspaper, exercise.solution)]).bottom.is_near(floor, 0.01)
}

test "a newspaper that's sewn to him goes too" {
  origin = final_layer(:newspaper, exercise.special_solution).frame.origin
  expect origin.x > 220.0 and origin.y < -100.0
}

test "a tight seam that was never sewn is still open as he starts to rise" {
  fitting = goalkeeper.exercise.fitting
  scene = departure_at(0.0, fitting, outcome_of(fitting, []))
  expect things_under(Point(100, 37), scene) == [:customer]
}

test "whatever the route, he rises from just the scene that the sewing left" (
  chapter: Chapter,
  seed: u32,
) {
  for trial in trials(chapter, seed, it => scribbles(it.fitting, seed, 2) + [it.solution]) {
    Trial { fitting, result, .. } = trial
    seated = result.sewing.scene_met_at(fitting.timetable.leaves_at * 5, fitting)
    for index, layer in departure_at(0.0, fitting, result) { expect layer == seated[index] }
  }
}

test "his knee shows in a seam that's open from hip to ankle" {
  result = outcome_of(exercise.fitting, [stop(465, 141, pause: 2)])
  scene = departure_at(leaving_time, exercise.fitting, result)
  for y in 0..50 {
    expect things_under(Point(314, F64(y)), scene).first() == :customer
  }
}

// The points between a limb's seam and its inner piece, wherever that hangs, at which the scenery
// shows.
fn gaps_in(limb: Limb, scene: [Layer]) -> List<Point> {
  him = scene.filter(layer => layer.thing == :customer or layer.thing.is_worn())
  [outer, inner] = [limb.outer, limb.inner].filter_map(
    piece => him.first_where(it => it.limb == limb and it.thing == piece)?.frame
  ) else panic("a limb has two pieces")
  var gaps = List<Point>()
  for along in 0..(if limb.is_thigh { 130 } else { 162 }) {
    seam = Point(F64(along) + 0.5, 0)
    for share in [0.35, 0.5, 0.65] {
      point = outer.place(seam) + (inner.place(seam) - outer.place(seam)) * share
      if not him.any(layer => layer.covers(point)) { gaps.push(point) }
    }
  }

  gaps
}

test "whichever seams are open, nothing shows through his legs as he leaves" {
  set_time_limit(120s)
  book = each_customer(last_walk_in: 60)
  for cut in 0..book.solution.size {
    for stops in [book.solution[..cut], book.solution[cut..]] {
      result = outcome_of(book.fitting, stops)
      for seconds in [0.0, 0.3, 0.6, 0.9, 1.2, 1.5, 2.0, leaving_time] {
        scene = departure_at(seconds, book.fitting, result)
        for limb in Limb.all { expect gaps_in(limb, scene) == [] }
      }
    }
  }
}
