// The living, whom the needle leaves alone. A head is drawn from the base of its neck, and a
// visitor from the floor under her feet. Only what's bare is here, since the tailor can sew
// a garment without touching whoever is inside it.
import ./marks { Mark, area, circle, line, oval, rod, wash }

pub const head: List<Mark> = [
  area(:skin, "M -15,-20 L 15,-20 17,0 0,19 -17,0 Z"),
  area(:skin, oval(-33, -46, 6, 9)),
  area(:skin, oval(33, -46, 6, 9)),
  area(:skin, oval(0, -48, 32, 41)),
  area(:dark, "M -32,-54 Q -34,-90 0,-91 Q 34,-90 32,-54 L 26,-72 Q 0,-80 -26,-72 Z"),
]

const eyes_and_nose: List<Mark> = [
  area(:paper, "M -20,-54 L -5,-54 Q -12,-42 -20,-54 Z M 5,-54 L 20,-54 Q 12,-42 5,-54 Z"),
  area(:dark, circle(-12, -51.5, 2) + circle(13, -51.5, 2)),
  line(
    "M -21,-61 Q -13,-66 -5,-62 M 5,-63 Q 13,-68 21,-62 M -6,-40 Q -10,-33 0,-33 Q 10,-33 6,-40"
  ),
]

pub const plain_face: List<Mark> =
  eyes_and_nose + [line("M -10,-24 Q 0,-20 10,-24 M -4,-17 L 4,-17")]

pub const moustached_face: List<Mark> = eyes_and_nose + [
  area(:dark, "M -16,-23 Q -10,-32 0,-29 Q 10,-32 16,-23 Q 0,-27 -16,-23 Z"),
  line("M -6,-19 L 6,-19"),
]

pub const bearded_face: List<Mark> = eyes_and_nose + [
  area(:paper, "M -18,-24 Q 0,-35 18,-24 Q 18,0 0,4 Q -18,0 -18,-24 Z"),
  area(:skin, oval(0, -21, 8, 2.5)),
]

pub const spectacled_face: List<Mark> = plain_face
  + [line(circle(-13, -51, 10.5) + circle(13, -51, 10.5) + "M -3,-53 L 3,-53", ink: :pale_orange)]

pub const forearm: List<Mark> = [
  area(
    :skin,
    "M 0,-11 L 62,-8 Q 70,-20 82,-17 L 77,-10 92,-9 Q 100,0 92,9 Q 74,13 62,8 L 0,11 Q -10,0 0,-11 Z",
  ),
  line("M 84,-3 L 95,-3 M 84,3 L 95,3"),
]

// The strip of leg that shows where a seam gapes. It's a unit square, to be stretched over the gap.
pub const bare_leg: List<Mark> = [wash(:skin, "M 0,0 L 1,0 1,1 0,1 Z")]

pub const friend: List<Mark> = [
  rod(:skin, 16, "M -16,-40 L -16,-10 -38,-7 M 22,-40 L 22,-10 2,-7"),
  rod(:skin, 17, "M -50,-326 L -66,-270 -104,-226 M 52,-326 L 92,-384 62,-462"),
  area(:skin, "M -11,-384 L 11,-384 20,-360 0,-342 -20,-360 Z"),
  area(:pale_orange, circle(-27, -388, 6) + circle(27, -388, 6)),
  area(:skin, oval(0, -406, 26, 33)),
  line("M -18,-408 Q -12,-415 -6,-408 M 3,-408 Q 9,-415 15,-408 M -7,-398 Q -2,-394 3,-398"),
  area(:paper, "M -12,-390 Q -2,-387 8,-390 Q -2,-376 -12,-390 Z"),
]

pub const hen: List<Mark> = [
  rod(:orange, 4, "M -6,-22 L -8,-2 4,-2 M 10,-22 L 12,-2 24,-2"),
  area(
    :rust,
    "M 20,-90 Q 18,-108 28,-100 Q 34,-112 38,-98 Q 48,-102 42,-86 Z M 38,-76 Q 48,-60 36,-64 Z",
  ),
  area(:orange, "M 42,-86 L 56,-79 42,-74 Z"),
  area(
    :paper,
    "M -54,-86 Q -30,-84 -20,-62 Q 10,-54 16,-80 Q 24,-100 42,-88 Q 46,-76 38,-66 Q 52,-20 2,-16 Q -44,-18 -46,-54 Q -62,-62 -48,-68 Q -62,-76 -54,-86 Z",
  ),
  line("M -26,-48 Q -8,-22 20,-44 M -16,-48 Q -4,-36 10,-46"),
  area(:dark, circle(34, -83, 1.6)),
]

pub const goat: List<Mark> = [
  rod(
    :paper,
    11,
    "M -44,-56 L -48,-6 M -24,-50 L -20,-6 M 48,-52 L 54,-38 46,-6 M 68,-76 L 78,-40 74,-6",
  ),
  rod(:dark, 9, "M -51,-4 L -46,-4 M -23,-4 L -18,-4 M 43,-4 L 48,-4 M 71,-4 L 76,-4"),
  area(:pale_orange, "M -92,-152 Q -84,-186 -54,-178 Q -76,-172 -78,-150 Z"),
  area(:dark, "M -122,-110 L -118,-84 -106,-110 Z"),
  area(
    :paper,
    "M 58,-122 L 68,-122 Q 84,-128 90,-146 Q 98,-122 82,-106 Q 90,-60 62,-57 Z M -40,-120 L -40,-57 Q -66,-64 -82,-112 Q -120,-100 -130,-114 Q -128,-130 -98,-154 Q -70,-164 -40,-120 Z",
  ),
  area(:rust, "M -82,-146 Q -54,-146 -52,-122 Q -76,-122 -82,-146 Z"),
  line("M -105,-137 L -96,-137 M -128,-114 L -114,-116"),
]
