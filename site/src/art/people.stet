// The living, whom the needle leaves alone. A head is drawn from the base of its neck, and a
// visitor from the floor under her feet.
import ./marks { Mark, area, circle, line, oval, rod, wash }

pub const head: List<Mark> = [
  area(:skin, "M -15,-20 L 15,-20 17,0 0,19 -17,0 Z"),
  area(:skin, oval(-33, -46, 6, 9)),
  area(:skin, oval(33, -46, 6, 9)),
  area(:skin, oval(0, -48, 32, 41)),
  area(:dark, "M -32,-54 Q -34,-90 0,-91 Q 34,-90 32,-54 L 26,-72 Q 0,-80 -26,-72 Z"),
]

const eyes_and_nose: List<Mark> = [
  area(:paper, "M -20,-54 L -5,-54 Q -12,-42 -20,-54 Z M 5,-54 L 20,-54 Q 12,-42 5,-54 Z"),
  area(:dark, circle(-12, -51.5, 2) + circle(13, -51.5, 2)),
  line(
    "M -21,-61 Q -13,-66 -5,-62 M 5,-63 Q 13,-68 21,-62 M -6,-40 Q -10,-33 0,-33 Q 10,-33 6,-40"
  ),
]

pub const plain_face: List<Mark> =
  eyes_and_nose + [line("M -10,-24 Q 0,-20 10,-24 M -4,-17 L 4,-17")]

pub const moustached_face: List<Mark> = eyes_and_nose + [
  area(:dark, "M -16,-23 Q -10,-32 0,-29 Q 10,-32 16,-23 Q 0,-27 -16,-23 Z"),
  line("M -6,-19 L 6,-19"),
]

pub const bearded_face: List<Mark> = eyes_and_nose + [
  area(:paper, "M -18,-24 Q 0,-35 18,-24 Q 18,0 0,4 Q -18,0 -18,-24 Z"),
  area(:skin, oval(0, -21, 8, 2.5)),
]

pub const spectacled_face: List<Mark> = plain_face
  + [line(circle(-13, -51, 10.5) + circle(13, -51, 10.5) + "M -3,-53 L 3,-53", ink: :pale_orange)]

pub const forearm: List<Mark> = [
  area(
    :skin,
    "M 0,-11 L 62,-8 Q 70,-20 82,-17 L 77,-10 92,-9 Q 100,0 92,9 Q 74,13 62,8 L 0,11 Q -10,0 0,-11 Z",
  ),
  line("M 84,-3 L 95,-3 M 84,3 L 95,3"),
]

// The strip of leg that shows where a seam gapes. It's a unit square, to be stretched over the gap.
pub const bare_leg: List<Mark> = [wash(:skin, "M 0,0 L 1,0 1,1 0,1 Z")]
