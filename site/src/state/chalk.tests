import test_tabs { BrowserTab, css, open_tab }
import ../page_helpers {
  mark, mark_first_seam, open_with_route, point_to, saved_route, sew_at_once, shown_route, tap,
}

with test_tabs

test "clicks snap to the pins, and a pause delays all that follows it" {
  tab = open_tab("/")
  mark_first_seam(tab)
  expect shown_route(tab) == "69.8.0_162.32.0_142.163.0"

  // The two legs of the route are 96 and 133 long, which is 10 stitches and 14.
  expect tab.texts(css(".arrival")) == ["0.0 s", "2.0 s", "4.8 s"]
  for _ in 0..11 { tab.click("Pause longer at stop 2") }
  expect tab.texts(css(".arrival")) == ["0.0 s", "2.0 s", "15.8 s, too late"]
  expect tab.value("Moment shown") == "65"
}

test "a drag is one step to undo, and a click on a stop is none" {
  tab = open_tab("/")
  mark_first_seam(tab)
  point_to(tab, 142, 163)
  tab.pointer_down()
  point_to(tab, 250, 100)
  point_to(tab, 154, 84)
  tab.pointer_up()
  mark(tab, 69, 8)
  expect shown_route(tab) == "69.8.0_162.32.0_154.84.0"
  tab.click("Undo")
  expect shown_route(tab) == "69.8.0_162.32.0_142.163.0"
  tab.click("Redo")
  expect shown_route(tab) == "69.8.0_162.32.0_154.84.0"
}

test "a stop can be put in the middle, and taken out, and the route cleared and brought back" {
  tab = open_tab("/")
  mark_first_seam(tab)
  mark(tab, 115, 20)
  expect shown_route(tab) == "69.8.0_115.20.0_162.32.0_142.163.0"
  tab.click("Remove stop 1")
  tab.click("Clear")
  expect shown_route(tab) == ""
  tab.click("Undo")
  expect shown_route(tab) == "115.20.0_162.32.0_142.163.0"
}

test "a touch that's interrupted marks nothing, and nor does a second finger" {
  tab = open_tab("/")
  tab.finger_down(css("#plan"), 400, 200)
  tab.finger_down(css("#plan"), 300, 100, finger: 2)
  expect tab.count(css(".stop")) == 1
  tab.cancel_touch()
  expect tab.count(css(".stop")) == 0 and tab.is_disabled("Undo")
}

test "a route can be marked with the keys alone" {
  tab = open_tab("/")
  tab.press_in(css("#plan"), "enter")
  for _ in 0..5 { tab.press("up") }
  tab.press("enter")
  tab.press("shift+left")
  expect shown_route(tab) == "69.8.0_61.-32.0"
}

test "the slider shows where the needle will be" {
  tab = open_tab("/")
  mark_first_seam(tab)
  tab.type("Moment shown", "5")
  expect tab.attribute(css(".sight"), "transform") == "translate(115.0,20.0)"
}

test "on a phone, a tap right on a pin marks it, though there's a stop on the next one" {
  set_time_limit(120s)
  tab = open_tab("/")
  tab.resize(390, 800)
  for (x, y) in [(69.0, 8.0), (139.0, 26.0), (162.0, 32.0), (142.0, 163.0)] { tap(tab, x, y) }
  for _ in 0..6 { tab.tap("Pause longer at stop 2") }
  expect saved_route(tab, "clerk") == "69.8.0_139.26.6_162.32.0_142.163.0"
  _ = sew_at_once(tab)
  expect tab.is_visible("Clean work")

  tab.tap("Unpick")
  tab.tap("Clear")
  for (x, y) in [(69.0, 8.0), (92.0, 14.0), (115.0, 20.0), (139.0, 26.0)] { tap(tab, x, y) }
  expect saved_route(tab, "clerk") == "69.8.0_92.14.0_115.20.0_139.26.0"
}

test "a finger still takes a stop if no free pin is nearer, and can drag it to one" {
  tab = open_with_route("clerk", "69.8.0_139.26.0")
  tab.resize(390, 800)
  for (x, y) in [(142.0, 10.0), (139.0, 26.0)] {
    tab.tap("Show stop 1")
    tap(tab, x, y)
    expect tab.texts(css(".stop.selected")) == ["2"] and shown_route(tab) == "69.8.0_139.26.0"
  }

  tab.finger_down(css("#plan"), 139, 26)
  tab.finger_move(css("#plan"), 162, 32)
  tab.finger_up()
  expect saved_route(tab, "clerk") == "69.8.0_162.32.0"
}

fn open_on_a_laptop(route: Str) -> BrowserTab {
  tab = open_with_route("clerk", route)
  tab.resize(1366, 768)
  tab
}

test "stops that are 64 apart have a square to put one in, and nearer ones don't" {
  (before, squares, after) = each(
    ("0.100.0_64.100.0", 1, "0.100.0_32.100.0_64.100.0"),
    ("0.100.0_63.100.0", 0, "0.100.0_63.100.0_32.100.0"),
  )
  tab = open_on_a_laptop(before)
  expect tab.count(css(".midpoint")) == squares
  mark(tab, 32, 100)
  expect shown_route(tab) == after
}

test "a mouse that wobbles by 6 units moves no stop, and one that goes 8 does" {
  (x, after) = each((6.0, "0.100.3"), (8.0, "8.100.3"))
  tab = open_on_a_laptop("0.100.3")
  point_to(tab, 0, 100)
  tab.pointer_down()
  point_to(tab, x, 100)
  tab.pointer_up()
  expect shown_route(tab) == after and tab.is_disabled("Undo") == (after == "0.100.3")
}

test "a right click marks nothing" {
  tab = open_on_a_laptop("")
  point_to(tab, 0, 100)
  tab.right_click(css("#plan"))
  expect shown_route(tab) == ""
}

test "a double click marks one stop" {
  tab = open_on_a_laptop("")
  point_to(tab, 0, 100)
  tab.double_click(css("#plan"))
  expect shown_route(tab) == "0.100.0"
}
