// The customer is a paper puppet: a stack of drawings, each placed by the joints of his pose.
import ../art/clothes { arm_length, seam_allowance, shin_length, thigh_length }
import ../art/drawings { Drawing }
import ../art/geometry { Extent, Frame, Point }
import ./pose { Bend, Pose }
import ./things { Thing }

// Left and right are the reader's, and `sign` is that of an x on that side.
pub table Side | thigh: Limb  | shin: Limb  | sign: Int {
  left         | :left_thigh  | :left_shin  | -1
  right        | :right_thigh | :right_shin | 1
}

pub table Limb | outer: Thing | inner: Thing | side: Side | is_thigh: Bool | title: Str {
  left_thigh   | :left_outer  | :left_inner  | :left      | true           | "the left thigh"
  left_shin    | :left_outer  | :left_inner  | :left      | false          | "the left shin"
  right_thigh  | :right_outer | :right_inner | :right     | true           | "the right thigh"
  right_shin   | :right_outer | :right_inner | :right     | false          | "the right shin"
}

// One drawing in its place. A piece of the trousers also says which limb it's on.
pub type Layer {
  pub readonly thing: Thing,
  pub readonly drawing: Drawing,
  pub frame: Frame,
  pub readonly limb: Limb? = none,
}
  // A person or an animal can't be drawn in a scene except as a living thing.
  claim @drawing.is_alive == @thing.is_alive()

pub fn Layer.new(thing: Thing, drawing: Drawing, frame: Frame) -> Layer {
  proved require drawing.is_alive == thing.is_alive()

  Layer { thing, drawing, frame }
}

pub fn Layer.placed(self, frame: Frame) -> Layer { Layer { ..self, frame } }

pub fn Layer.covers(self, point: Point) -> Bool {
  local = @frame.find(point) else return false
  @drawing.marks.any(mark => mark.covers(local))
}

pub fn extent_of(layers: [Layer]) -> Extent {
  var left = F64.max_value(), right = F64.min_value()
  var top = F64.max_value(), bottom = F64.min_value()
  for layer in layers {
    for corner in layer.drawing.marks.flat_map(mark => mark.corners()) {
      point = layer.frame.place(corner)
      (left, right) = (min(left, point.x), max(right, point.x))
      (top, bottom) = (min(top, point.y), max(bottom, point.y))
    }
  }

  Extent { left, right, top, bottom }
}

pub type Face = Drawing where it.is_alive
pub type Garment = Drawing where not it.is_alive

pub data Outfit { face: Face, hat: Garment?, has_patch: Bool = false, has_turn_up: Bool = false }

// The layers of a man, from back to front. `sag` says how far a limb's inner piece hangs open, and
// `risen` goes from 0 to 1 as he leaves his chair.
pub fn layers_of(
  outfit: Outfit,
  pose: Pose,
  sag: fn(Limb) -> F64,
  risen: F64 = 0.0,
) -> List<Layer> {
  var layers = [Layer { thing: :yoke, drawing: :yoke, frame: Frame(Point(0, 0)) }].list()
  layers += leg(pose, :left_thigh, :left_shin, sag, risen)
  if outfit.has_patch { layers.push(piece(pose, :left_thigh, :patch, :patch)) }
  layers += leg(pose, :right_thigh, :right_shin, sag, risen)
  if outfit.has_turn_up { layers.push(piece(pose, :right_shin, :turn_up, :turn_up)) }
  layers + upper_body(outfit, pose)
}

pub fn bend_of(pose: Pose, limb: Limb) -> Bend {
  if limb.side == :left { pose.left_leg } else { pose.right_leg }
}

fn length_of(limb: Limb) -> F64 {
  if limb.is_thigh { thigh_length } else { shin_length }
}

fn piece(pose: Pose, limb: Limb, thing: Thing, drawing: Drawing) -> Layer {
  proved require not thing.is_alive() and not drawing.is_alive

  bend = bend_of(pose, limb)
  hip = Point(F64(limb.side.sign) * 36.0, 0)
  (from, to) = if limb.is_thigh { (hip, bend.joint) } else { (bend.joint, bend.end) }
  frame = Frame.between(from, to, length_of(limb))
  Layer { thing, drawing, frame: if limb.side == :left { frame.mirrored() } else { frame }, limb }
}

// While he sits, the cloth of his shin hides his knee. As the leg straightens, a bare thigh has to
// reach this much further to meet it. It can't do so sooner, as the tailor spares even hidden skin.
const knee_length = 14.0

fn leg(pose: Pose, thigh: Limb, shin: Limb, sag: fn(Limb) -> F64, risen: F64) -> List<Layer> {
  inner_thigh = piece(pose, thigh, thigh.inner, :inner_thigh)
  inner_shin = piece(pose, shin, shin.inner, :inner_shin)
  [
    shoe(bend_of(pose, shin), shin.side),
    bare_leg(inner_thigh.frame, length_of(thigh) + knee_length * risen, sag(thigh)),
    bare_leg(inner_shin.frame, length_of(shin), sag(shin)),
    Layer { ..inner_thigh, frame: inner_thigh.frame.moved_to(Point(0, sag(thigh))) },
    Layer { ..inner_shin, frame: inner_shin.frame.moved_to(Point(0, sag(shin))) },
    piece(pose, thigh, thigh.outer, :outer_thigh),
    piece(pose, shin, shin.outer, :outer_shin),
  ]
}

// This is flat while the pieces meet, so that every pose has the same layers in the same order.
fn bare_leg(limb: Frame, length: F64, sag: F64) -> Layer {
  frame = Frame {
    origin: limb.place(Point(6, seam_allowance)),
    x_axis: limb.x_axis * (length - 9.0),
    y_axis: limb.y_axis * max(sag - 2.0 * seam_allowance, 0.0),
  }

  Layer { thing: :customer, drawing: :bare_leg, frame }
}

// A foot points outward, and turns only half as far as its shin does.
fn shoe(bend: Bend, side: Side) -> Layer {
  down = ((bend.end - bend.joint).direction() + Point(0, 0.8)).direction()
  toe = if side == :left { down.turned_clockwise() } else { -down.turned_clockwise() }
  frame = Frame { origin: bend.end, x_axis: toe, y_axis: down }
  Layer { thing: if side == :left { :left_shoe } else { :right_shoe }, drawing: :shoe, frame }
}

fn upper_body(outfit: Outfit, pose: Pose) -> List<Layer> {
  torso = Frame(Point(0, 0), tilt: pose.lean)
  head = Frame(torso.place(Point(0, -168)), tilt: pose.lean * 1.4)
  var layers: List<Layer> = [
    Layer { thing: :customer, drawing: :head, frame: head },
    Layer { thing: :shirt, drawing: :shirt, frame: torso },
    Layer {
      thing: :customer,
      drawing: outfit.face,
      frame: head.moved_to(Point(pose.gaze * 7.0, 0)),
    },
  ]
  if outfit.hat is some(drawing) { layers.push(Layer { thing: :hat, drawing, frame: head }) }
  layers + arm(torso, Point(-56, -142), pose.left_arm) + arm(torso, Point(56, -142), pose.right_arm)
}

// Arms lean with the torso.
fn arm(torso: Frame, shoulder: Point, bend: Bend) -> List<Layer> {
  sleeve = Frame.between(torso.place(shoulder), torso.place(bend.joint), arm_length)
  forearm = Frame.between(torso.place(bend.joint), torso.place(bend.end), arm_length)
  [
    Layer { thing: :shirt, drawing: :sleeve, frame: sleeve },
    Layer {
      thing: :customer,
      drawing: :forearm,
      frame: if shoulder.x < 0.0 { forearm } else { forearm.mirrored() },
    },
  ]
}
