// The letters that point things out in a figure, and the key that explains them.
import ../art/geometry { Extent, Point }
import ../rules/fitting { things_under }
import ../rules/puppet { Layer, extent_of }
import ../rules/things { Thing }
import ./spacing { Room }
import ./workshop { clear_of_the_tailor, last_figure }

// A point on the thing's own drawing, and the way from there to its letter.
table leader(thing: Thing) -> (Point, Point) {
  :chair     => (Point(-88, -40), Point(34, 52))
  :newspaper => (Point(-112, -62), Point(-56, -52))
  :bicycle   => (Point(52, -26), Point(40, 34))
  :pagne     => (Point(-42, -340), Point(-56, -40))
  :football  => (Point(20, -54), Point(100, -30))
  :flag      => (Point(0, -200), Point(50, -24))
  :basket    => (Point(30, -24), Point(40, 36))
  :fan       => (Point(100, 0), Point(56, -40))
  :suitcase  => (Point(30, -12), Point(36, 26))
  :goat_coat => (Point(24, -62), Point(0, 76))
  :trombone  => (Point(220, 0), Point(36, -54))
  :drum      => (Point(44, -124), Point(40, -60))
  :bouquet   => (Point(106, 0), Point(-56, -60))
  :cake      => (Point(14, -226), Point(20, -70))
  else       => (Point(10, -46), Point(-56, -80))
}

fn letter(index: Int) -> Text { "{Char(u8(97 + index))}" }

const radius = 13.0

// figure.css doubles the last figure's letters on a phone, so they're always given room for that.
const last_radius = 2.0 * radius

// The letter for `named[index]` is printed `at` one point, and has a line to the `tip` on the
// thing.
pub data Callout { key index: Int, at: Point, tip: Point }

// Where a figure's letters may go.
data Setting {
  frame: Extent,
  radius: F64,
  keep_off: Extent? = none,
  may_lie_on_own_thing: Bool = false,
}

pub fn plan_callouts(named: [Thing], scene: [Layer]) -> List<Callout> {
  callouts_for(named, scene, Setting { frame: clear_of_the_tailor, radius })
}

// In the last figure, a letter also has to be beside the customer.
pub fn last_callouts(named: [Thing], scene: [Layer]) -> List<Callout> {
  callouts_for(named, scene, Setting {
    frame: last_figure,
    radius: last_radius,
    keep_off: extent_of(scene.filter(layer => layer.thing.is_part_of_him())),
    may_lie_on_own_thing: true,
  })
}

// A letter seems to label whatever it lies on, so it takes the nearest place that's vacant.
fn callouts_for(named: [Thing], scene: [Layer], setting: Setting) -> List<Callout> {
  var callouts = List<Callout>()
  for index, thing in named {
    layer = scene.first_where(it => it.thing == thing) else continue
    (from, way) = leader(thing)

    // If all of a thing is hidden, its letter can only say where it is.
    tip = point_in_view(layer, from, scene, it => setting.allows(it))
      else point_in_view(layer, from, scene, _ => true)
      else layer.frame.place(from)
    at = setting.first_vacant(places_around(tip, way), thing, scene, callouts)
      else panic("the figure has no room for a letter")
    callouts.push(Callout { index, at, tip })
  }

  callouts
}

fn Setting.room(self) -> Room { Room(2.0 * @radius, 2.0 * @radius) }

fn Setting.allows(self, at: Point) -> Bool {
  box = @keep_off else return true
  @room().is_clear_of(box, at)
}

// The first of the `places` where the letter for `thing` would be off the scene and these letters.
fn Setting.first_vacant(
  self,
  places: [Point],
  thing: Thing,
  scene: [Layer],
  callouts: [Callout],
) -> Point? {
  room = @room()
  spared: Thing? = if @may_lie_on_own_thing { thing } else { none }
  sides = [Point(0, 0), Point(1, 0), Point(0, 1), Point(-1, 0), Point(0, -1)]
  for place in places {
    at = room.moved_inside(@frame, place)
    if not @allows(at) or callouts.any(other => (other.at - at).length() < 2.0 * @radius) {
      continue
    }

    is_covered = sides.any(side => {
      point = at + side * room.across
      scene.any(layer => layer.thing != spared and layer.covers(point))
    })

    if not is_covered { return at }
  }

  none
}

// A spiral that starts at the end of `way`, and reaches the edges of any figure.
fn places_around(tip: Point, way: Point) -> List<Point> {
  var places = [tip + way].list(), heading = way.direction()
  for distance in 50..1000 by 2 {
    places.push(tip + heading * F64(distance))
    heading = (heading + heading.turned_clockwise()).direction()
  }

  places
}

// The `usual` point of the layer's drawing, or else the nearest that shows and `will_do`.
fn point_in_view(layer: Layer, usual: Point, scene: [Layer], will_do: fn(Point) -> Bool) -> Point? {
  corners =
    layer.drawing.marks.flat_map(mark => mark.corners()).sorted_by(it => (it - usual).length())

  // A corner could be taken for part of the thing next to it, so it's better to stop short of one.
  ([usual] + corners.map(it => usual + (it - usual) * 0.85) + corners)
    .map(local => layer.frame.place(local))
    .first_where(point => will_do(point) and things_under(point, scene).first() == layer.thing)
}

pub view Callouts(callouts: [Callout]) {
  for callout in callouts {
    <g class="callout" transform="translate({callout.at.svg()})">
      <path d="M 0,0 L {(callout.tip - callout.at).svg()}"/>
      <circle r={radius}/>
      <text y="0.28em">{letter(callout.index)}</text>
    </g>
  }
}

pub view Legend(named: [Thing]) {
  <p class="legend">
    for index, thing in named key index {
      <i>{letter(index)}</i>
      ", {thing.title}{if index + 1 < named.size { "; " } else { "." }}"
    }
  </p>
}
