import ./pose { hand_on_thigh, leg_crossed }

fn things_at(pose: Pose, point: Point, sag: F64 = 0.0) -> List<Thing> {
  layers = layers_of(Outfit { face: :plain_face, hat: :kufi }, pose, limb => if limb.is_thigh {
    sag
  } else {
    0.0
  })

  layers.filter(layer => layer.covers(point)).map(layer => layer.thing)
}

test "the two pieces of a leg overlap only along the seam" {
  expect things_at(Pose {}, Point(151, 100)) == [:right_inner, :right_outer]
  expect things_at(Pose {}, Point(173, 100)) == [:right_outer]
  expect things_at(Pose {}, Point(-129, 100)) == [:left_inner]
}

test "a thigh seam that sags shows the leg" {
  expect things_at(Pose {}, Point(-100, 37), sag: 40.0) == [:customer]
}

test "a hand or a crossed leg lies over the trousers" {
  expect things_at(Pose { right_arm: hand_on_thigh }, Point(116, 8)).has(:customer)
  crossed = things_at(Pose { right_leg: leg_crossed }, Point(-55, 4))
  expect crossed.has(:left_outer) and crossed.has(:right_outer)
}
