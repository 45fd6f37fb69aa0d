// The tailor, his machine and the view from his shop. None of it is ever under the needle.
import ./marks { Mark, area, circle, line, oval, rod, wash }

// These are drawn from the floor under the machine.
pub const tailor: List<Mark> = [
  area(
    :paper,
    "M -106,-180 L -104,-305 Q -88,-328 -66,-332 L -48,-312 -30,-332 Q -8,-328 8,-305 L 10,-180 Z",
  ),
  rod(:orange, 9, "M -68,-330 Q -80,-290 -72,-226 M -28,-330 Q -16,-300 -22,-250"),
  line(
    "M -78,-300 L -74,-300 M -79,-280 L -75,-280 M -78,-260 L -74,-260 M -77,-240 L -73,-240 M -25,-300 L -21,-300 M -24,-280 L -20,-280"
  ),
  rod(:paper, 30, "M -100,-304 L -120,-236 M 4,-304 L 24,-244"),
  rod(:skin, 19, "M -120,-230 L -70,-202 -48,-200 M 24,-238 L 8,-202 -10,-200"),
]

pub const tailor_legs: List<Mark> = [
  rod(:teal, 44, "M -84,-160 L -74,-66 M -14,-160 L -22,-66"),
  area(:dark, oval(-78, -36, 24, 11) + oval(-18, -36, 24, 11)),
  rod(:rust, 8, "M -108,-23 L 14,-23"),
]

pub const machine: List<Mark> = [
  rod(
    :deep_teal,
    9,
    "M -126,-180 Q -104,-100 -132,-4 M 140,-180 Q 120,-100 146,-4 M -130,-12 L 144,-12",
  ),
  line("M 26,-92 L 30,-246 M 126,-104 L 44,-246", ink: :rust),
  area(:orange, "M -142,-191 L 156,-191 156,-175 -142,-175 Z"),
  rod(:deep_teal, 8, "M 134,-260 L 134,-400"),
  area(:orange, "M 66,-266 L 66,-292 82,-292 82,-266 Z"),
  area(
    :dark,
    "M 34,-191 L 34,-200 44,-200 Q 50,-226 42,-250 Q 42,-268 62,-268 L 138,-268 Q 148,-268 148,-256 L 146,-220 122,-220 120,-240 Q 76,-250 76,-200 L 150,-200 150,-191 Z",
  ),
  line("M 62,-254 Q 76,-262 90,-255 Q 104,-248 118,-257 " + circle(60, -218, 6), ink: :pale_orange),
  area(:pale_teal, oval(36, -246, 6, 22)),
]

pub const flywheel: List<Mark> = [
  rod(:deep_teal, 5, "M -48,0 Q -24,-14 0,0 Q 24,14 48,0 M 0,-48 Q 14,-24 0,0 Q -14,24 0,48"),
  rod(:deep_teal, 8, circle(0, 0, 50)),
  area(:orange, circle(0, 0, 7)),
]

// The head of the machine, drawn from the point that it sews.
pub const needle_head: List<Mark> = [
  area(:orange, "M -7,-92 L 7,-92 7,-74 -7,-74 Z"),
  area(:dark, "M -13,-76 L 13,-76 13,-48 5,-38 -5,-38 -13,-48 Z"),
  area(:pale_orange, circle(0, -62, 4)),
]

pub const palm: List<Mark> = [
  wash(:pale_orange, "M -8,0 Q 6,-190 -30,-350 L -21,-352 Q 22,-190 12,0 Z"),
  wash(
    :pale_teal,
    "M -25,-350 Q -100,-390 -150,-316 Q -90,-352 -25,-350 M -25,-350 Q -70,-430 -130,-404 Q -66,-392 -25,-350 M -25,-350 Q -24,-440 36,-440 Q -4,-404 -25,-350 M -25,-350 Q 50,-410 104,-346 Q 40,-368 -25,-350 M -25,-350 Q 50,-350 62,-270 Q 24,-324 -25,-350 M -25,-350 Q -92,-330 -92,-262 Q -66,-312 -25,-350",
  ),
]

// The beach and the old wharf. They run past the figure's edges, for when it draws back.
pub const seafront: List<Mark> = [
  wash(:pale_orange, circle(236, -232, 46)),
  wash(:pale_teal, "M -520,-6 L 900,-6 900,78 Q 600,100 300,80 Q 0,62 -200,84 Q -400,98 -520,80 Z"),
  line(
    "M 230,-22 L 900,-22 M 230,-17 L 900,-17 M 262,-22 L 262,-52 232,-76 232,-58 M 262,-52 L 276,-22 M 560,-22 L 560,-52 530,-76 530,-58 M 560,-52 L 574,-22",
    ink: :teal,
  ),
  line(
    List
      .filled_by(22, pile => "M {236 + pile * 30},6 L {236 + pile * 30},-17 {266 + pile * 30},6")
      .join(" "),
    ink: :teal,
  ),
  wash(:teal, "M -250,8 L -190,8 -200,17 -242,17 Z M -222,5 L -222,-32 -196,5 Z"),
  line(
    "M -250,48 L -200,48 M 220,44 L 290,44 M 400,58 L 470,58 M 560,36 L 640,36 M 700,60 L 760,60",
    ink: :paper,
  ),
  wash(:pale_orange, "M -520,186 L 900,186 900,300 -520,300 Z"),
]

pub const signboard: List<Mark> = [
  line("M -460,-900 L -460,-326 M -290,-900 L -290,-326"),
  area(:teal, "M -492,-326 L -258,-326 -258,-252 -492,-252 Z"),
  line("M -486,-320 L -264,-320 -264,-258 -486,-258 Z", ink: :paper),
]
