fn stitches_through(layers: [List<Thing>]) -> List<Stitch> {
  var stitches = List<Stitch>()
  for tick, things in layers {
    if stitch_through(things, tick, Spot { x: 0, y: 0 }) is some(stitch) { stitches.push(stitch) }
  }

  stitches
}

test "a thread that runs from one thing to another doesn't join them" {
  expect joins_of(stitches_through([[:left_outer], [:chair], []])).is_empty()
}

test "a stitch through three things joins each pair, and a repeat adds nothing" {
  joins = joins_of(stitches_through([[:patch], [:patch, :chair, :fan], [:fan, :patch]]))
  expect joins.map(join => (join.first, join.second, join.tick))
    == [(:patch, :chair, 1), (:patch, :fan, 1), (:chair, :fan, 1)]
}

test "a chain leaves with him whichever end was sewn first, and other pairs stay" {
  stitches = stitches_through([[:bicycle, :newspaper], [:chair, :basket], [:newspaper, :shirt]])
  expect catches_of(joins_of(stitches)).map(caught => (caught.thing, caught.holder))
    == [(:newspaper, :shirt), (:bicycle, :newspaper)]
}

test "nothing is caught twice, and only loose things are caught" (layers: List<List<Thing>>) {
  things = catches_of(joins_of(stitches_through(layers))).map(caught => caught.thing)
  expect Set.of(things).size == things.size
  expect things.all(thing => thing.kind == :loose)
}
