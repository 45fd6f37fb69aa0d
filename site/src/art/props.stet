// What a customer may acquire. A thing that stands is drawn from the floor under it, and a thing
// that's held from where it's held.
import ./geometry { Point }
import ./marks { Mark, area, circle, line, oval, rod, wash }

pub const chair: List<Mark> = [
  rod(:chair_paint, 8, "M -86,-92 Q 0,-112 86,-92"),
  rod(:chair_paint, 12, "M -80,-152 L -90,-5 M 80,-152 L 90,-5"),
  rod(
    :chair_paint,
    11,
    "M -36,-170 Q -36,-250 -70,-290 Q -112,-340 -96,-380 Q -76,-416 0,-416 Q 76,-416 96,-380 Q 112,-340 70,-290 Q 36,-250 36,-170",
  ),
  area(
    :chair_paint,
    "M -114,-171 L 114,-171 Q 130,-160 114,-147 L -114,-147 Q -130,-160 -114,-171 Z",
  ),
  line("M -112,-156 L 112,-156"),
]

fn ruled(left: Int, right: Int, top: Int, rows: Int) -> Mark {
  line(
    List.filled_by(rows, row => "M {left},{top + row * 8} L {right},{top + row * 8}").join(" "),
    ink: :teal,
  )
}

pub const newspaper: List<Mark> = [
  area(:paper, "M -122,-70 L 0,-60 122,-70 118,64 0,74 -118,64 Z"),
  line("M 0,-60 L 0,74 M 12,-26 L 108,-33"),
  rod(
    :dark,
    2,
    "M 16,-52 L 16,-34 28,-35 M 60,-37 L 60,-55 69,-43 78,-56 78,-38 M 101,-58 L 88,-57 88,-39 101,-40 M 88,-48 L 98,-49 M 93,-62 L 98,-64 "
      + oval(43, -45, 8, 9),
  ),
  area(:pale_orange, "M 12,-16 L 58,-19 58,22 12,25 Z"),
  area(:teal, "M 17,10 L 53,8 47,17 23,19 Z M 35,6 L 35,-13 49,5 Z"),
  ruled(66, 106, -18, 10),
  ruled(12, 58, 34, 4),
  rod(:orange, 5, "M -106,-52 L -16,-45"),
  ruled(-108, -66, -32, 12),
  ruled(-56, -14, -30, 12),
]

fn wheel(x: F64) -> List<Mark> {
  hub = Point(x, -76)
  spokes = [Point(1, 0), Point(7, 4), Point(4, 7), Point(0, 1), Point(-4, 7), Point(-7, 4)]
    .map(way => way.direction() * 70.0)
    .map(spoke => "M {(hub + spoke).svg()} L {(hub - spoke).svg()}")
  [
    wash(:paper, circle(hub.x, hub.y, 72)),
    line(spokes.join(" "), ink: :teal),
    rod(:deep_teal, 8, circle(hub.x, hub.y, 72)),
  ]
}

pub const bicycle: List<Mark> = wheel(0) + wheel(226) + [
  rod(
    :orange,
    9,
    "M 0,-76 L 40,-204 M 34,-182 L 166,-178 226,-76 136,-70 28,-162 M 136,-70 L 171,-196",
  ),
  rod(:dark, 6, "M 40,-204 Q 30,-226 52,-226 L 76,-220"),
  area(:dark, "M 146,-203 Q 176,-206 198,-212 Q 202,-194 176,-194 Z"),
  area(:pale_teal, circle(136, -70, 17)),
  rod(:dark, 4, "M 136,-70 L 120,-38 M 108,-38 L 132,-38"),
  area(:pale_orange, "M 12,-198 Q 34,-198 32,-184 Q 26,-174 10,-178 Z"),
]

pub const pagne: List<Mark> = [
  area(
    :orange,
    "M -34,-270 L 36,-270 Q 60,-210 48,-140 L 50,-36 Q 0,-26 -46,-36 L -44,-140 Q -56,-210 -34,-270 Z",
  ),
  area(
    :pale_orange,
    circle(-18, -205, 13) + circle(24, -170, 13) + circle(-16, -130, 13) + circle(22, -92, 13),
  ),
  area(
    :teal,
    circle(-18, -205, 5) + circle(24, -170, 5) + circle(-16, -130, 5) + circle(22, -92, 5),
  ),
  area(:teal, "M -46,-58 Q 0,-48 50,-58 L 50,-36 Q 0,-26 -46,-36 Z"),
  area(
    :pale_teal,
    "M -18,-364 Q 0,-338 18,-364 Q 60,-366 66,-322 L 40,-312 32,-274 50,-244 Q 0,-230 -48,-244 L -30,-274 -38,-312 -64,-322 Q -58,-366 -18,-364 Z",
  ),
  line("M -30,-274 Q 0,-266 32,-274"),
  area(:orange, "M -27,-412 Q -42,-446 -16,-454 L 20,-454 Q 42,-444 27,-412 Q 6,-434 -27,-412 Z"),
  rod(:pale_orange, 17, "M -24,-478 L -48,-518 M -2,-478 L -8,-530 M 22,-478 L 40,-522"),
  area(:teal, "M -66,-486 L 66,-486 Q 58,-456 34,-452 L -34,-452 Q -58,-456 -66,-486 Z"),
]

pub const football: List<Mark> = [
  area(:paper, circle(0, -36, 36)),
  area(:deep_teal, "M 0,-50 L 13,-40 8,-25 -8,-25 -13,-40 Z"),
  line(
    "M 0,-50 L 0,-62 -14,-69 M 0,-62 L 14,-69 M 13,-40 L 25,-44 29,-57 M 25,-44 L 35,-32 M -13,-40 L -25,-44 -29,-57 M -25,-44 L -35,-32 M 8,-25 L 15,-14 28,-14 M 15,-14 L 9,-2 M -8,-25 L -15,-14 -28,-14 M -15,-14 L -9,-2"
  ),
]

pub const flag: List<Mark> = [
  area(:deep_teal, "M 0,-330 Q 50,-326 104,-288 Q 50,-270 0,-250 Z"),
  rod(:paper, 12, "M 0,-6 L 0,-334"),
  line("M -5,-60 L 5,-66 M -5,-120 L 5,-126 M -5,-180 L 5,-186", ink: :rust),
]

pub const basket: List<Mark> = [
  area(:paper, oval(-24, -76, 13, 16) + oval(28, -75, 13, 16)),
  area(:paper, oval(2, -80, 13, 16)),
  area(:pale_orange, "M -66,-72 L 66,-72 Q 62,-14 42,0 L -42,0 Q -62,-14 -66,-72 Z"),
  line(
    "M -62,-52 L 62,-52 M -58,-34 L 58,-34 M -52,-16 L 52,-16 M -40,-70 L -28,-2 M -14,-70 L -10,-2 M 14,-70 L 10,-2 M 40,-70 L 28,-2",
    ink: :rust,
  ),
  rod(:orange, 8, "M -66,-72 L 66,-72"),
]

pub const fan: List<Mark> = [
  area(:pale_orange, circle(72, 0, 44)),
  line(circle(72, 0, 33) + circle(72, 0, 22) + circle(72, 0, 11), ink: :rust),
  rod(:rust, 8, "M -14,0 L 60,0"),
]

pub const suitcase: List<Mark> = [
  rod(:dark, 5, "M -20,-84 Q -20,-100 0,-100 Q 20,-100 20,-84"),
  area(
    :teal,
    "M -62,-84 L 62,-84 Q 70,-84 70,-76 L 70,-8 Q 70,0 62,0 L -62,0 Q -70,0 -70,-8 L -70,-76 Q -70,-84 -62,-84 Z",
  ),
  area(:deep_teal, "M -50,-84 L -40,-84 -40,0 -50,0 Z M 40,-84 L 50,-84 50,0 40,0 Z"),
  area(:paper, "M -26,-62 L 8,-68 12,-46 -22,-40 Z"),
  area(:pale_orange, circle(16, -24, 13)),
]

pub const goat_coat: List<Mark> = [
  area(:trimming, "M -42,-124 Q 10,-116 62,-126 L 66,-56 Q 10,-42 -44,-56 Z"),
  line("M -43,-66 Q 10,-52 65,-66", ink: :rust),
]

// A trombone is drawn from its mouthpiece.
pub const trombone: List<Mark> = [
  rod(
    :pale_orange,
    9,
    "M 4,0 L 256,0 Q 272,9 256,18 L 20,18 Q -56,18 -56,32 Q -56,46 -20,46 L 100,46",
  ),
  rod(:pale_orange, 5, "M 42,4 L 42,42 M 112,4 L 112,14"),
  area(:pale_orange, "M 90,41 Q 140,40 158,14 L 158,78 Q 140,52 90,51 Z"),
  area(:orange, oval(158, 46, 7, 32)),
]

pub const drum: List<Mark> = [
  area(:orange, circle(0, -78, 78)),
  area(:paper, circle(0, -78, 66)),
  line(circle(0, -78, 52), ink: :teal),
  area(:teal, "M 0,-116 L 9,-90 36,-90 14,-73 22,-47 0,-63 -22,-47 -14,-73 -36,-90 -9,-90 Z"),
]

fn flower(x: F64, y: F64) -> List<Mark> {
  [area(:orange, circle(x, y, 15)), area(:paper, circle(x, y, 5))]
}

pub const bouquet: List<Mark> = [
  area(:teal, "M 40,0 Q 50,-50 92,-52 Q 96,-20 128,0 Q 96,20 92,52 Q 50,50 40,0 Z"),
  area(:paper, "M -18,0 L 58,-30 Q 48,0 58,30 Z"),
]
  + flower(76, -25)
  + flower(76, 25)
  + flower(98, 0)
  + flower(68, 0)

pub const cake: List<Mark> = [
  rod(:deep_teal, 7, "M -52,-110 L -52,-16 M 52,-110 L 52,-16 M -52,-44 L 52,-44"),
  area(:orange, circle(-52, -11, 11) + circle(52, -11, 11)),
  area(
    :pale_teal,
    "M -74,-122 L 74,-122 78,-76 Q 52,-60 26,-76 Q 0,-60 -26,-76 Q -52,-60 -78,-76 Z",
  ),
  area(
    :paper,
    "M -62,-122 L -62,-168 62,-168 62,-122 Z M -44,-168 L -44,-210 44,-210 44,-168 Z M -26,-210 L -26,-248 26,-248 26,-210 Z",
  ),
  line(
    "M -62,-160 Q -41,-134 -21,-160 Q 0,-134 21,-160 Q 41,-134 62,-160 M -44,-202 Q -22,-178 0,-202 Q 22,-178 44,-202 M -26,-240 Q 0,-218 26,-240",
    ink: :rust,
  ),
  area(
    :orange,
    "M 0,-248 Q -26,-268 -12,-278 Q -4,-282 0,-272 Q 4,-282 12,-278 Q 26,-268 0,-248 Z",
  ),
]
