// One customer's visit, and the scene that it makes at each moment.
import ../art/geometry { Point }
import ./pose { Pose, standing }
import ./puppet { Layer, Limb, Outfit, bend_of, layers_of }
import ./seams { Pin, Seam }
import ./things { Thing }
import ./timetable { Timetable }

pub const widest_sag = 40.0

// A tight seam is drawn fully shut once its knee is this far above the lap.
const shutting_height = 50.0

pub data Fitting { outfit: Outfit, seams: List<Seam>, timetable: Timetable }

pub fn Fitting.pins(self) -> List<Pin> { @seams.flat_map(seam => seam.pins()) }

// All that the needle could meet, from back to front. `closed` has the pins that are sewn by then.
// A fitting's scenes all have the same layers in the same order, and differ only in their frames.
pub fn Fitting.scene_at(self, seconds: F64, closed: [Pin]) -> List<Layer> {
  pose = @timetable.pose_at(seconds)
  @among_props(layers_of(@outfit, pose, limb => @sag(limb, pose, closed)), seconds)
}

// A scene in which he's on his feet, so that no part of the trousers is folded over another.
pub fn Fitting.upright(self) -> List<Layer> {
  @among_props(layers_of(@outfit, standing, _ => 0.0), 0.0)
}

pub fn Fitting.among_props(self, customer: [Layer], seconds: F64) -> List<Layer> {
  @timetable.props_at(seconds, false) + customer + @timetable.props_at(seconds, true)
}

pub fn Fitting.sag(self, limb: Limb, pose: Pose, closed: [Pin]) -> F64 {
  seam = Seam.tight(limb)
  if not @seams.has(seam) or seam.pins().all(pin => closed.has(pin)) { return 0.0 }
  knee = bend_of(pose, limb).joint
  (knee.y + shutting_height).clamp(0.0, widest_sag)
}

// What a needle at `point` would meet, from front to back.
pub fn things_under(point: Point, scene: [Layer]) -> List<Thing> {
  scene.filter(layer => layer.covers(point)).map(layer => layer.thing).reversed()
}
