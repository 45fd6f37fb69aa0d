import test_tabs { css, open_tab }
import ../page_helpers { is_inside, open_with_route }

with test_tabs

test "no tag of walk-in 17's answer overlaps a stop's circle or another tag" {
  tab = open_tab("/?exercise=walk_in_17")
  tab.click("A hint")
  tab.click("Copy the answer from the back of the book")
  expect tab.texts(css(".stop rect + text")) == ["4 s", "2 s", "5 s"]
  (tags, circles) = (tab.bounding_boxes(css(".stop rect")), tab.bounding_boxes(css(".stop circle")))
  for index, tag in tags {
    expect not (tags[..index] + circles).any(other => other.overlaps(tag))
  }
}

test "tags are wholly inside the figure, even in its corners" {
  tab = open_with_route(
    "clerk",
    each("69.8.0_465.141.2", "475.-335.12_-250.-335.3_-250.235.4_475.235.5"),
  )
  for (width, height) in [(1366, 768), (390, 800), (667, 375)] {
    tab.resize(width, height)

    // The plate's border is 2 pixels wide.
    frame = tab.bounding_box(css(".plate"))
    for tag in tab.bounding_boxes(css(".stop rect, .stop rect + text")) {
      expect is_inside(tag, frame, margin: 2.0)
    }
  }
}

test "a tag goes above and to the right, or else to the left, or else below" {
  (route, is_above, is_right) = each(
    ("0.100.1", true, true),
    ("0.100.1_30.70.0", true, false),
    ("0.100.1_30.70.0_-30.70.0", false, true),
  )
  tab = open_with_route("clerk", route)
  (tag, circle) = (tab.bounding_box(css(".stop rect")), tab.bounding_boxes(css(".stop circle"))[0])
  expect if is_above { tag.y + tag.height < circle.y } else { tag.y > circle.y + circle.height }
  middle = circle.x + circle.width / 2.0
  expect if is_right { tag.x > middle } else { tag.x + tag.width < middle }
}
