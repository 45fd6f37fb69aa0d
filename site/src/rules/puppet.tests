import ../art/painting_model { Painting }
import ./pose { hand_on_thigh, leg_crossed }

fn things_at(pose: Pose, point: Point, sag: F64 = 0.0) -> List<Thing> {
  layers = layers_of(Outfit { face: :plain_face, hat: :kufi }, pose, limb => if limb.is_thigh {
    sag
  } else {
    0.0
  })

  layers.filter(layer => layer.covers(point)).map(layer => layer.thing)
}

test "the two pieces of a leg overlap only along the seam" {
  expect things_at(Pose {}, Point(151, 100)) == [:right_inner, :right_outer]
  expect things_at(Pose {}, Point(173, 100)) == [:right_outer]
  expect things_at(Pose {}, Point(-129, 100)) == [:left_inner]
}

test "a thigh seam that sags shows the leg" {
  expect things_at(Pose {}, Point(-100, 37), sag: 40.0) == [:customer]
}

test "a hand or a crossed leg lies over the trousers" {
  expect things_at(Pose { right_arm: hand_on_thigh }, Point(116, 8)).has(:customer)
  crossed = things_at(Pose { right_leg: leg_crossed }, Point(-55, 4))
  expect crossed.has(:left_outer) and crossed.has(:right_outer)
}

test "every drawing covers what a browser would paint of it, to within a unit" {
  set_time_limit(120s)
  drawing = each(Drawing.all)
  paintings = drawing.marks.map(mark => Painting(mark))
  flat = Layer(if drawing.is_alive { :customer } else { :chair }, drawing, Frame(Point(0, 0)))
  layer = flat.placed(Frame.between(Point(30, -7), Point(-50, 60), 80).mirrored())
  extent = extent_of([flat])
  var covered = 0
  for column in -4..54 {
    for row in -4..54 {
      point = Point(
        extent.left + (extent.right - extent.left) * (F64(column) + 0.5) / 50.0,
        extent.top + (extent.bottom - extent.top) * (F64(row) + 0.5) / 50.0,
      )
      depth = paintings.map(it => it.depth_at(point)).max() else panic("the drawing is blank")
      is_covered = layer.covers(layer.frame.place(point))
      expect if is_covered { depth > -1.0 } else { depth < 1.0 }
      if is_covered { covered += 1 }
    }
  }

  expect covered > 100
}
