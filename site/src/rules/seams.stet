// The seams that an exercise asks for, each marked by a row of pins.
import ../art/geometry { Point }
import ./puppet { Layer, Limb }
import ./things { Thing }

// A stitch stands in for a pin if it's this near, and holds the pin's piece to another of its limb.
const pin_reach = 13.0

// A tight seam hangs open unless its knee is raised.
pub type Seam = plain(Limb) | tight(Limb) | patch | turn_up

// A pin is stuck in `piece`, at (x, y) of its drawing, to hold it to the rest of the limb.
pub data Pin { limb: Limb, piece: Thing, x: Int, y: Int }

pub fn Seam.pins(self) -> List<Pin> {
  match self {
    :plain(limb) | :tight(limb) => {
      along: List<Int> = if limb.is_thigh { [34, 58, 82, 106] } else { [0, 28, 56, 84, 112, 140] }
      along.map(x => Pin { limb, piece: limb.inner, x, y: 0 })
    }
    :patch => [(54, -20), (83, -20), (112, -20), (112, 10), (83, 10), (54, 10)].map(
      ((x, y)) => Pin { limb: :left_thigh, piece: :patch, x, y }
    )
    :turn_up => [-22, 0, 22].map(y => Pin { limb: :right_shin, piece: :turn_up, x: 140, y })
  }
}

fn Pin.layer_in(self, scene: [Layer]) -> Layer {
  scene.first_where(layer => layer.thing == @piece and layer.limb == @limb)
    else panic("a seam is on a piece that the customer isn't wearing")
}

pub fn Pin.place_in(self, scene: [Layer]) -> Point {
  @layer_in(scene).frame.place(Point(F64(@x), F64(@y)))
}

pub fn Pin.is_closed_by(self, stitch: Point, scene: [Layer]) -> Bool {
  claim if result {
    (any layer in scene {
      layer.limb == @limb and layer.thing == @piece and layer.covers(stitch)
    })
      and any layer in scene {
        layer.limb == @limb and layer.thing != @piece and layer.covers(stitch)
      }
  }

  (@place_in(scene) - stitch).length() <= pin_reach
    and @layer_in(scene).covers(stitch)
    and scene.any(layer => layer.limb == @limb and layer.thing != @piece and layer.covers(stitch))
}
