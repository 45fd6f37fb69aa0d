// Where the stitches are once the things that they went through have moved.
import ../art/geometry { Point }
import ./fitting { Fitting }
import ./puppet { Layer }
import ./route { Step }
import ./sewing { Sewing }
import ./things { belong_together }

const dash_length = 5.0

// A stitch's dash on one layer of the scene, in that layer's own drawing.
pub data Hole { layer: Int, at: Point, tail: Point }

pub data Trace { tick: Int, holes: List<Hole> }

pub fn traces_of(sewing: Sewing, fitting: Fitting, steps: [Step]) -> List<Trace> {
  sewing.stitches.map(stitch => {
    at = stitch.at.point()
    tail = at + (steps[max(stitch.tick - 1, 0)].at.point() - at).direction() * dash_length
    Trace {
      tick: stitch.tick,
      holes: holes_in(sewing.scene_met_at(stitch.tick, fitting), at, tail),
    }
  })
}

pub fn holes_in(scene: [Layer], at: Point, tail: Point) -> List<Hole> {
  var holes = List<Hole>()
  for index, layer in scene {
    if layer.covers(at)
        and (layer.frame.find(at), layer.frame.find(tail)) is (some(from), some(to)) {
      holes.push(Hole { layer: index, at: from, tail: to })
    }
  }

  holes
}

// An SVG path of the dashes on each layer.
pub fn dashes_by_layer(traces: [Trace]) -> Map<Int, Text> {
  var paths = Map<Int, Text>()
  for hole in traces.flat_map(it => it.holes) {
    paths.get_or_insert(hole.layer, "").add("M {hole.at.svg()} L {hole.tail.svg()} ")
  }

  paths
}

// The customer keeps to his timetable whatever is sewn to what, so the thread has to give. This is
// an SVG path of the thread that's drawn out between holes that have moved apart.
pub fn stretched_thread(traces: [Trace], scene: [Layer]) -> Text {
  var path = ""
  for stitch in traces {
    ends = stitch.holes.map(hole => scene[hole.layer].frame.place(hole.at))
    for index in 1..max(ends.size, 1) {
      if is_one_cloth(scene[stitch.holes[index - 1].layer], scene[stitch.holes[index].layer]) {
        continue
      }

      (from, to) = (ends[index - 1], ends[index])
      if (to - from).length() > dash_length { path.add("M {from.svg()} L {to.svg()} ") }
    }
  }

  path
}

// The puppet's layers slide over each other at a hip or a knee, where real cloth would only bend.
fn is_one_cloth(a: Layer, b: Layer) -> Bool {
  belong_together(a.thing, b.thing) and a.limb != b.limb
}
