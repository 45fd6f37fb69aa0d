// Where the stitches are once the things that they went through have moved.
import ../art/geometry { Point }
import ./fitting { Fitting }
import ./puppet { Layer }
import ./route { Step }
import ./sewing { Sewing }
import ./things { belong_together }

const dash_length = 5.0

// The puppet's layers slide over each other at a hip or a knee, where real cloth would only bend.
// In the crook of a raised knee, that can part a stitch's holes by nearly this much.
const joint_slack = 120.0

// A stitch's dash on one layer of the scene, in that layer's own drawing.
pub data Hole { layer: Int, at: Point, tail: Point }

pub data Trace { tick: Int, holes: List<Hole> }

pub fn traces_of(sewing: Sewing, fitting: Fitting, steps: [Step]) -> List<Trace> {
  sewing.stitches.map(stitch => {
    at = stitch.at.point()
    tail = at + (steps[max(stitch.tick - 1, 0)].at.point() - at).direction() * dash_length
    Trace {
      tick: stitch.tick,
      holes: holes_in(sewing.scene_met_at(stitch.tick, fitting), at, tail),
    }
  })
}

pub fn holes_in(scene: [Layer], at: Point, tail: Point) -> List<Hole> {
  var holes = List<Hole>()
  for index, layer in scene {
    if layer.covers(at)
        and (layer.frame.find(at), layer.frame.find(tail)) is (some(from), some(to)) {
      holes.push(Hole { layer: index, at: from, tail: to })
    }
  }

  holes
}

// An SVG path of the dashes on each layer.
pub fn dashes_by_layer(traces: [Trace]) -> Map<Int, Text> {
  var paths = Map<Int, Text>()
  for hole in traces.flat_map(it => it.holes) {
    paths.get_or_insert(hole.layer, "").add("M {hole.at.svg()} L {hole.tail.svg()} ")
  }

  paths
}

// The customer keeps to his timetable whatever is sewn to what, so the thread has to give. This is
// an SVG path of the thread that's drawn out between holes that have moved apart.
pub fn stretched_thread(traces: [Trace], scene: [Layer]) -> Text {
  var path = ""
  for stitch in traces {
    ends = stitch.holes.map(hole => scene[hole.layer].frame.place(hole.at))
    for index in 1..max(ends.size, 1) {
      slack = slack_between(scene[stitch.holes[index - 1].layer], scene[stitch.holes[index].layer])
      (from, to) = (ends[index - 1], ends[index])
      if (to - from).length() > slack { path.add("M {from.svg()} L {to.svg()} ") }
    }
  }

  path
}

fn slack_between(a: Layer, b: Layer) -> F64 {
  if belong_together(a.thing, b.thing) and a.limb != b.limb { joint_slack } else { dash_length }
}

// Whether a leg of the trousers is doubled over at this point, as when a shin lies across his lap,
// so that a stitch there would tie places that are far apart once he's `upright`.
pub fn is_folded_at(at: Point, scene: [Layer], upright: [Layer]) -> Bool {
  holes = holes_in(scene, at, at)
  holes.any(a => holes.any(b => {
    (first, second) = (upright[a.layer], upright[b.layer])
    belong_together(first.thing, second.thing)
      and (first.frame.place(a.at) - second.frame.place(b.at)).length() > joint_slack
  }))
}
