// The shop around the customer: the view, the tailor, and the arm that carries his needle.
import math { tau }
import ../art/geometry { Extent, Point }
import ../art/shop
import ../rules/pose { floor }
import ./layers { Cutout, Marks }

const corner = Point(-510, -350)
const size = Point(1000, 600)
pub const view_box = "{corner.x} {corner.y} {size.x} {size.y}"

// The arm is hinged at the top of the machine's mast, and folds up beside it.
const mast_top = Point(-283, -105)
pub const needle_rest = Point(-238, -43)

// The point of the figure that a pointer is over.
pub fn point_of(event: PointerEvent) -> Point {
  corner + Point(event.x, event.y) * (size.x / event.width)
}

// To make room for a standing man, the picture shrinks by this much toward this point.
const full_shrink = 0.24
const still_point = Point(corner.x, 140)

// The transform that does so, as `share` goes from 0 to 1.
pub fn drawn_back(share: F64) -> Text {
  shrink = full_shrink * share
  "translate({(still_point * shrink).svg()}) scale({(1.0 - shrink).to_fixed(3)})"
}

// The part of the shop that's inside the frame, before and after the picture has shrunk.
const first_figure = part_shown(0.0)
pub const last_figure = part_shown(full_shrink)

// The part of the plan that's beyond the tailor, his sign and his folded needle.
pub const clear_of_the_tailor = Extent { ..first_figure, left: needle_rest.x + 10.0 }

// On a phone the plan is drawn wider than its frame, and pulled to the left, which crops the tailor
// out. Both are percentages of the frame's width, and the plan passes them to figure.css.
pub const phone_width = 133
pub const phone_pull = 32

// The part of the plan that's then left in the frame.
pub const phone_crop = Extent { ..first_figure, left: across_phone(0), right: across_phone(100) }

// The x that's this percentage of the way across a phone's frame.
fn across_phone(percent: Int) -> F64 {
  corner.x + size.x * F64(phone_pull + percent) / F64(phone_width)
}

fn part_shown(shrink: F64) -> Extent {
  from = (corner - still_point * shrink) / (1.0 - shrink)
  to = from + size / (1.0 - shrink)
  Extent { left: from.x, right: to.x, top: from.y, bottom: to.y }
}

pub view Backdrop() {
  <g class="distance">
    <Marks marks={shop.seafront}/>
    <g transform="translate(470 130)"><Marks marks={shop.palm}/></g>
    <g transform="translate(690 150) scale(-1.25 1.25)"><Marks marks={shop.palm}/></g>
  </g>
  <Marks marks={shop.signboard}/>
  <g class="sign" aria-hidden="true">
    <text x="-375" y="-291" font-size="21" textLength="200">"MAÎTRE KOSSI"</text>
    <text x="-375" y="-270" font-size="12" textLength="200">"PANTALONS MINUTE · LOMÉ"</text>
  </g>
}

// `turns` counts the turns of the flywheel.
pub view Tailor(turns: F64) {
  <g transform="translate(-390 {floor}) scale(0.8)">
    <g transform="translate(-48 -330) rotate(6)">
      <Cutout drawing={:head}/>
      <g transform="translate(6 1)"><Cutout drawing={:spectacled_face}/></g>
    </g>
    <Marks marks={shop.tailor}/>
    <g transform="translate(0 {((turns * tau).sin() * 5.0).to_fixed(1)})">
      <Marks marks={shop.tailor_legs}/>
    </g>
    <g transform="translate(76 -92) rotate({(turns * 360.0).to_fixed(0)})">
      <Marks marks={shop.flywheel}/>
    </g>
    <Marks marks={shop.machine}/>
  </g>
}

// `lift` is 0 when the needle is in the cloth, and 1 when it's clear.
pub view NeedleArm(at: Point, lift: F64) {
  live tongs = lazy_tongs(mast_top, at + Point(0, -62))

  <path class="tongs-edge" d={@tongs}/>
  <path class="tongs" d={@tongs}/>
  <g class="needle-head" transform="translate({at.svg()})">
    <path class="needle" d="M -2,-40 L 2,-40 2,-26 0,{(-16.0 * lift).to_fixed(1)} -2,-26 Z"/>
    <Marks marks={shop.needle_head}/>
  </g>
}

// Two zigzags of rigid bars, which grow narrower as they stretch.
fn lazy_tongs(from: Point, to: Point) -> Text {
  (cells, bar) = (14, 62.0)
  cell = (to - from) / F64(cells)
  half_width = max(bar * bar - cell.dot(cell), 100.0).sqrt() / 3.0
  var path = ""
  for first_side in [-half_width, half_width] {
    var side = cell.direction().turned_clockwise() * first_side
    path.add("M {from.svg()} L")
    for index in 0..cells {
      path.add(" {(from + cell * (F64(index) + 0.5) + side).svg()}")
      side = -side
    }

    path.add(" {to.svg()}")
  }

  path
}
