// The letters that point things out in a figure, and the key that explains them.
import ../art/geometry { Point }
import ../rules/fitting { things_under }
import ../rules/puppet { Extent, Layer, extent_of }
import ../rules/things { Thing }
import ./workshop { clear_of_the_tailor, last_figure }

// A point on the thing's own drawing, and the way from there to its letter.
table leader(thing: Thing) -> (Point, Point) {
  :chair     => (Point(-88, -40), Point(34, 52))
  :newspaper => (Point(-112, -62), Point(-56, -52))
  :bicycle   => (Point(52, -26), Point(40, 34))
  :pagne     => (Point(-42, -340), Point(-56, -40))
  :football  => (Point(20, -54), Point(100, -30))
  :flag      => (Point(0, -200), Point(50, -24))
  :basket    => (Point(30, -24), Point(40, 36))
  :fan       => (Point(100, 0), Point(56, -40))
  :suitcase  => (Point(30, -12), Point(36, 26))
  :goat_coat => (Point(24, -62), Point(0, 76))
  :trombone  => (Point(220, 0), Point(36, -54))
  :drum      => (Point(44, -124), Point(40, -60))
  :bouquet   => (Point(106, 0), Point(-56, -60))
  :cake      => (Point(14, -226), Point(20, -70))
  else       => (Point(10, -46), Point(-56, -80))
}

fn letter(index: Int) -> Text { "{Char(u8(97 + index))}" }

const radius = 13.0

// figure.css doubles the last figure's letters on a phone, so they're always given room for that.
const last_radius = 2.0 * radius

// The space that's left around a letter's disc.
const gap = 2.0

// The letter for `named[index]` is printed `at` one point, and has a line to the `tip` on the
// thing.
pub data Callout { key index: Int, at: Point, tip: Point }

// A letter seems to label whatever it lies on. So on the plan it takes the nearest place that has
// nobody and nothing in it.
pub fn plan_callouts(named: [Thing], scene: [Layer]) -> List<Callout> {
  var callouts = List<Callout>()
  for index, thing in named {
    layer = scene.first_where(it => it.thing == thing) else continue
    (from, way) = leader(thing)
    tip = tip_on(layer, from, scene)
    at = places_around(tip, way)
        .map(it => inside(clear_of_the_tailor, it, radius))
        .first_where(it => is_free(it, radius, scene, callouts))
      else panic("the figure has no room for a letter")
    callouts.push(Callout { index, at, tip })
  }

  callouts
}

// In the last figure, a letter also has to be beside the customer.
pub fn last_callouts(named: [Thing], scene: [Layer]) -> List<Callout> {
  him = extent_of(scene.filter(layer => layer.thing.is_part_of_him()))
  var callouts = List<Callout>()
  for index, thing in named {
    layer = scene.first_where(it => it.thing == thing) else continue
    (from, way) = leader(thing)
    tip = point_in_view(layer, from, scene, it => is_clear_of(him, it, last_radius))
      else tip_on(layer, from, scene)
    others = scene.filter(it => it.thing != thing)
    at = places_around(tip, way)
        .map(it => inside(last_figure, it, last_radius))
        .first_where(
          it => is_clear_of(him, it, last_radius) and is_free(it, last_radius, others, callouts)
        )
      else panic("the figure has no room for a letter")
    callouts.push(Callout { index, at, tip })
  }

  callouts
}

// Whether a disc with a radius of `reach` would be off these layers and letters.
fn is_free(at: Point, reach: F64, layers: [Layer], callouts: [Callout]) -> Bool {
  sides = [Point(0, 0), Point(1, 0), Point(0, 1), Point(-1, 0), Point(0, -1)]
  callouts.all(other => (other.at - at).length() >= 2.0 * reach)
    and not sides.any(side => layers.any(layer => layer.covers(at + side * (reach + gap))))
}

// A spiral that starts at the end of `way`, and reaches the edges of any figure.
fn places_around(tip: Point, way: Point) -> List<Point> {
  var places = [tip + way].list(), heading = way.direction()
  for distance in 50..1000 by 2 {
    places.push(tip + heading * F64(distance))
    heading = (heading + heading.turned_clockwise()).direction()
  }

  places
}

// If all of a thing is hidden, its letter can only say where it is.
fn tip_on(layer: Layer, usual: Point, scene: [Layer]) -> Point {
  point_in_view(layer, usual, scene, _ => true) else layer.frame.place(usual)
}

// The `usual` point of the layer's drawing, or else the nearest that shows and `will_do`.
fn point_in_view(layer: Layer, usual: Point, scene: [Layer], will_do: fn(Point) -> Bool) -> Point? {
  corners =
    layer.drawing.marks.flat_map(mark => mark.corners()).sorted_by(it => (it - usual).length())

  // A corner could be taken for part of the thing next to it, so it's better to stop short of one.
  ([usual] + corners.map(it => usual + (it - usual) * 0.85) + corners)
    .map(local => layer.frame.place(local))
    .first_where(point => will_do(point) and things_under(point, scene).first() == layer.thing)
}

fn is_clear_of(extent: Extent, at: Point, reach: F64) -> Bool {
  margin = reach + gap
  not (extent.left - margin < at.x < extent.right + margin
    and extent.top - margin < at.y < extent.bottom + margin)
}

fn inside(frame: Extent, at: Point, reach: F64) -> Point {
  margin = reach + gap
  Point(
    at.x.clamp(frame.left + margin, frame.right - margin),
    at.y.clamp(frame.top + margin, frame.bottom - margin),
  )
}

pub view Callouts(callouts: [Callout]) {
  for callout in callouts {
    <g class="callout" transform="translate({callout.at.svg()})">
      <path d="M 0,0 L {(callout.tip - callout.at).svg()}"/>
      <circle r={radius}/>
      <text y="0.28em">{letter(callout.index)}</text>
    </g>
  }
}

pub view Legend(named: [Thing]) {
  <p class="legend">
    for index, thing in named key index {
      <i>{letter(index)}</i>
      ", {thing.title}{if index + 1 < named.size { "; " } else { "." }}"
    }
  </p>
}
