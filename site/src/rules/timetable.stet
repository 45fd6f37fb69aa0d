// The customer's published timetable, which fixes where he and everything else is at any moment.
import ../art/drawings { Drawing }
import ../art/geometry { Frame, ease }
import ./pose { Pose }
import ./puppet { Layer }
import ./things { Thing }

// `wearer` is whoever is inside the thing. The needle can't catch them, but they go where it goes.
pub table Prop | thing: Thing | drawing: Drawing | is_in_front: Bool | wearer: (Thing, Drawing)? {
  pagne        | :pagne       | :pagne           | false             | (:friend, :friend)
  bicycle      | :bicycle     | :bicycle         | false             | none
  flag         | :flag        | :flag            | false             | none
  drum         | :drum        | :drum            | false             | none
  cake         | :cake        | :cake            | false             | none
  goat         | :goat_coat   | :goat_coat       | false             | (:goat, :goat)
  suitcase     | :suitcase    | :suitcase        | false             | none
  basket       | :basket      | :basket          | false             | none
  chair        | :chair       | :chair           | false             | none
  newspaper    | :newspaper   | :newspaper       | true              | none
  football     | :football    | :football        | true              | none
  fan          | :fan         | :fan             | true              | none
  trombone     | :trombone    | :trombone        | true              | none
  bouquet      | :bouquet     | :bouquet         | true              | none
  hen          | :hen         | :hen             | true              | none
}

// Whether `thing` is `prop` itself, or is wearing it.
pub fn goes_with(thing: Thing, prop: Thing) -> Bool {
  claim result == (thing == prop or (thing, prop) is (:friend, :pagne) | (:goat, :goat_coat))

  thing == prop
    or Prop.all.any(it => it.thing == prop and it.wearer is some((wearer, _)) and wearer == thing)
}

pub fn is_carried(thing: Thing) -> Bool {
  Prop.all.any(prop => prop.thing == thing and prop.is_in_front)
}

pub data Move { prop: Prop, to: Frame }

// Starting at `second`, the customer takes one second to get into `pose`, and the props to move.
pub data Entry { second: Int, words: Text, pose: Pose, moves: List<Move> = [] }

// The first entry is how things stand at the start, and puts every prop somewhere.
pub data Timetable { entries: List<Entry>, leaves_at: Int } where entries.size > 0

fn Entry.progress(self, seconds: F64) -> F64 { ease(seconds - F64(@second)) }

pub fn Timetable.pose_at(self, seconds: F64) -> Pose {
  var pose = @entries[0].pose
  for entry in @entries { pose += (entry.pose - pose) * entry.progress(seconds) }
  pose
}

fn Timetable.frame_at(self, prop: Prop, seconds: F64) -> Frame? {
  var frame = (try @entries[0].moves.first_where(move => move.prop == prop)).to
  for entry in @entries {
    move = entry.moves.first_where(it => it.prop == prop) else continue
    frame += (move.to - frame) * entry.progress(seconds)
  }

  frame
}

// The layers of the props that are in front of the customer, or of those behind him.
pub fn Timetable.props_at(self, seconds: F64, in_front: Bool) -> List<Layer> {
  var layers = List<Layer>()
  for prop in Prop.all {
    if prop.is_in_front != in_front { continue }
    frame = @frame_at(prop, seconds) else continue
    if prop.wearer is some((thing, drawing)) { layers.push(Layer(thing, drawing, frame)) }
    layers.push(Layer(prop.thing, prop.drawing, frame))
  }

  layers
}
