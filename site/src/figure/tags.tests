import ../route_helpers { each_customer }
import ../rules/route { stop }

// The box of a shape, with half of its outline on each side.
fn box_around(middle: Point, width: F64, height: F64) -> Extent {
  (across, down) = (width / 2.0 + 0.8, height / 2.0 + 0.8)
  Extent {
    left: middle.x - across,
    right: middle.x + across,
    top: middle.y - down,
    bottom: middle.y + down,
  }
}

fn circle_of(marked: Stop) -> Extent { box_around(marked.at.point(), 22, 22) }

fn tag_of(marked: Stop, offset: Point) -> Extent {
  box_around(marked.at.point() + offset, tag_size.x, tag_size.y)
}

// This is negative if they overlap.
fn space_between(a: Extent, b: Extent) -> F64 {
  max(max(a.left - b.right, b.left - a.right), max(a.top - b.bottom, b.top - a.bottom))
}

fn expect_beside_and_inside(stops: [Stop]) {
  offsets = tag_offsets(stops)
  expect offsets.map(it => it is not none) == stops.map(it => it.pause > 0)
  for index, offset in offsets {
    tag = tag_of(stops[index], offset else continue)

    // A phone shows this much of the figure.
    expect -269.0 <= tag.left and tag.right <= 482.0 and -350.0 <= tag.top and tag.bottom <= 250.0
    expect 0.0 < space_between(tag, circle_of(stops[index])) < 3.0
  }
}

test "on any route, each pause has a tag beside its stop and inside the figure" (
  stops: List<Stop>,
) {
  expect_beside_and_inside(stops)
}

test "that's so even in a heap of stops, anywhere along the figure's edges" {
  for x in [-250, -235, -222, 0, 434, 460, 475] {
    for y in [-335, -325, -314, 0, 214, 225, 235] {
      expect_beside_and_inside(List.filled(10, stop(x, y, pause: 40)))
    }
  }
}

test "in every answer, a tag overlaps no tag or circle, and is nearest to its own stop" {
  stops = each_customer().solution
  expect_beside_and_inside(stops)
  var taken = stops.map(circle_of)
  for index, found in tag_offsets(stops) {
    offset = found else continue
    tag = tag_of(stops[index], offset)
    expect taken.all(other => space_between(tag, other) > 0.0)
    middle = stops[index].at.point() + offset
    expect stops.all(other => (other.at.point() - middle).length() >= offset.length())
    taken.push(tag)
  }
}
