import test_tabs { BoundingBox, BrowserTab, css, open_blank_tab, open_tab, role, wait }
import ../book/clerk
import ../page_helpers {
  open_with_route, press_one_spot, saved_route, served, sew_at_once, shown_route, unpick_link,
}
import ../route_helpers { scribbles }
import ../rules/notation { write_route }
import ../rules/route { Stop }

with test_tabs

test "each stop but the last can have one added after it, as one step to undo" {
  tab = open_with_route("clerk", "69.8.0_162.32.6_142.163.0")
  tab.hover("Add a stop after stop 1")
  wait(1s)
  expect tab.texts(role(:tooltip)) == ["Add a stop after this one"]
  tab.click("Add a stop after stop 1")
  expect shown_route(tab) == "69.8.0_115.20.0_162.32.6_142.163.0"
  expect tab.is_visible("Add a stop after stop 3")
  tab.click("Undo")
  expect shown_route(tab) == "69.8.0_162.32.6_142.163.0"
    and not tab.is_visible("Add a stop after stop 3")
  tab.click("Show stop 3")
  tab.press("i")
  expect shown_route(tab) == "69.8.0_162.32.6_142.163.0"
    and tab.is_disabled("Undo")
    and tab.is_enabled("Redo")
}

test "a stop can be added between two close ones, and the table fits a phone" {
  tab = open_with_route("clerk", "-10.5.2_-13.6.0")
  tab.resize(390, 800)
  tab.click("Add a stop after stop 1")
  expect shown_route(tab) == "-10.5.2_-11.5.0_-13.6.0"
  expect tab.bounding_box(css(".stops table")).width <= tab.bounding_box(css(".plate")).width

  // A cell cuts off whatever is too wide for it.
  for column in ["first", "last"] {
    cell = tab.bounding_box(css(".stops thead tr > :{column}-child"))
    for button in tab.bounding_boxes(css(".stops tbody tr > :{column}-child button")) {
      expect button.width > 30.0 and cell.x <= button.x <= cell.x + cell.width - button.width
    }
  }
}

const other_leg = "Same on the other leg"

test "the other leg is added from the last stop back, and can serve a customer" {
  tab = open_with_route("walk_in_32", "69.8.3_139.26.0_145.90.0")
  tab.click(other_leg)
  expect shown_route(tab) == "69.8.3_139.26.0_145.90.0_-145.90.0_-139.26.0_-69.8.0"
  expect tab.texts(css(".stop.selected")) == ["4"] and tab.texts(css(".arrival"))[3] == "11.8 s"
  expect tab.is_disabled(other_leg) and served(tab) == "Served 0 of 365. Orders filled: 0."
  expect sew_at_once(tab) == "Fig. 76. The customer is presentable, which may help."
  expect tab.is_visible("Clean work") and served(tab) == "Served 1 of 365. Orders filled: 0."
}

test "the other leg may need a pause of its own, which doesn't enable the button" {
  tab = open_with_route("walk_in_19", "69.8.2_139.26.0_145.90.0")
  tab.click(other_leg)
  expect sew_at_once(tab) == "Fig. 50. The customer is ventilated."
  expect tab.texts(css(".tally")) == ["The seams were closed at 7 of 8 pins."]
  tab.click("Unpick")
  tab.click("Pause longer at stop 4")
  expect tab.is_disabled(other_leg)
  _ = sew_at_once(tab)
  expect tab.is_visible("Clean work")
}

const one_leg = "69.8.5_139.26.0_162.32.0_142.163.0"
const both_legs = "{one_leg}_-142.163.0_-162.32.0_-139.26.0_-69.8.0"

test "the other leg is one step to undo, and is saved" {
  tab = open_with_route("walk_in_240", one_leg)
  tab.click(other_leg)
  expect shown_route(tab) == both_legs and tab.texts(css(".arrival")).last() == "20.8 s"
  tab.click("Undo")
  expect shown_route(tab) == one_leg and tab.is_enabled(other_leg) and tab.is_disabled("Undo")
  tab.click("Redo")
  tab.reload()
  expect shown_route(tab) == both_legs
  expect sew_at_once(tab) == "Fig. 492. The customer has acquired a goat."
}

test "a last stop on the middle isn't repeated, whatever moment is shown" {
  tab = open_with_route("traveller", "-162.32.0_-142.163.0_0.90.2")
  tab.type("Moment shown", each("0", "30", "60"))
  tab.click(other_leg)
  expect shown_route(tab) == "-162.32.0_-142.163.0_0.90.2_142.163.0_162.32.0"
  expect tab.texts(css(".stop.selected")) == ["4"]
}

test "there's no other leg for an empty route, or one that mirrors itself" {
  expect open_with_route("clerk", each("", "0.90.0", "69.8.4_-69.8.0")).is_disabled(other_leg)
}

test "there is for a single stop, and for a route that's a unit from mirroring itself" {
  (before, after) =
    each(("69.8.4", "69.8.4_-69.8.0"), ("69.8.0_-69.9.0", "69.8.0_-69.9.0_69.9.0_-69.8.0"))
  tab = open_with_route("clerk", before)
  tab.click(other_leg)
  expect shown_route(tab) == after
}

test "adding the other leg to a friend's route makes it one's own" {
  tab = open_with_route("clerk", "69.8.0")
  tab.visit("/?exercise=clerk&route=69.8.0_162.32.6_142.163.0")
  expect tab.is_disabled(other_leg)
  tab.click("Skip to the end")
  tab.press("t")
  expect tab.has_text(css("main"), "came from a link")
  tab.click(other_leg)
  both = "69.8.0_162.32.6_142.163.0_-142.163.0_-162.32.0_-69.8.0"
  expect shown_route(tab) == both and not tab.has_text(css("main"), "came from a link")
  expect shown_route(open_tab("/")) == both
  for _ in 0..2 { tab.click("Undo") }
  expect shown_route(tab) == "69.8.0"
}

test "a stop whose mirror image is out of reach disables the button, and is named" {
  tab = open_with_route("clerk", "250.8.0_251.8.0_475.8.0")
  for _ in 0..2 {
    expect tab.is_disabled(other_leg)
    expect tab.texts(css(".stops .remark"))
      == ["The mirror image of stop 2 is out of the machine’s reach."]
    tab.click("Remove stop 2")
  }

  expect tab.count(css(".stops .remark")) == 0
  tab.click(other_leg)
  tab.reload()
  expect shown_route(tab) == "250.8.0_-250.8.0"
}

test "the keys go on working once the button has disabled itself" {
  tab = open_with_route("clerk", "69.8.0")
  tab.resize(1280, 800)
  expect tab.bounding_box(other_leg).width > 0.0  // This needs Chromium, whose focus is the test.
  tab.press_in(other_leg, "enter")
  tab.press("p")
  expect shown_route(tab) == "69.8.0_-69.8.1"
  for _ in 0..2 { tab.press("ctrl+z") }
  expect shown_route(tab) == "69.8.0"
  tab.press_in(other_leg, "enter")
  tab.press("t")
  expect tab.texts(css(".treadle")) == ["Skip to the end"]
}

test "on a phone the route's heading and its four buttons are all in view, and apart" {
  tab = open_with_route("walk_in_240", one_leg)
  tab.resize(390, 800)
  boxes = tab.bounding_boxes(css(".stops h3, .stops button.link"))
  expect boxes.size == 5 and not tab.overflows_horizontally(css("html"))
  for index, a in boxes {
    expect 0.0 <= a.x and a.x + a.width <= 390.0
    for b in boxes[..index] { expect b.x + b.width <= a.x or b.y + b.height <= a.y }
  }

  for (button, route) in [
    (other_leg, both_legs),
    ("Undo", one_leg),
    ("Redo", both_legs),
    ("Clear", ""),
  ] {
    tab.tap(button)
    expect shown_route(tab) == route and not tab.overflows_horizontally(css("html"))
  }
}

test "presses at one spot all go to one stop of a friend's route" {
  set_time_limit(120s)
  (route, button, times, saved) = each(
    ("69.8.0_162.32.0_142.163.0", "Pause longer at stop 1", 6, "69.8.6_162.32.0_142.163.0"),
    ("69.8.0_162.32.0_142.163.0", "Pause longer at stop 2", 6, "69.8.0_162.32.6_142.163.0"),
    ("69.8.3_162.32.6_142.163.3", "Pause less at stop 1", 3, "69.8.0_162.32.6_142.163.3"),
  )
  (width, height, is_finger) = each((1366, 768, false), (390, 800, true))
  tab = open_blank_tab()
  tab.resize(width, height)
  tab.set_frame_rate(4)
  unpick_link(tab, "clerk", route)
  press_one_spot(tab, button, times, is_finger)
  expect saved_route(tab, "clerk") == saved
  _ = sew_at_once(tab)
  expect tab.is_visible("Clean work") == saved.contains("_162.32.6_")
}

// The page's height counts too, since a page that's scrolled to its end moves if it gets shorter.
fn pause_layout(tab: BrowserTab) -> List<BoundingBox> {
  tab.bounding_boxes(css("html, .pause button"))
}

// Fifteen seconds more at any stop make him leave before the route is done.
test "on any route, a change of pause moves no stop's buttons" {
  set_time_limit(120s)
  (width, height, seed) = each((1366, 768, 1), (390, 800, 2), (844, 390, 3), (320, 640, 4))
  stops = scribbles(clerk.exercise.fitting, u32(seed), 3).flat_map(route => route)
  route = write_route(stops.map(it => Stop { ..it, pause: it.pause % 2 }))
  is_own = each(true, false)
  tab = open_with_route("clerk", if is_own { route } else { "" })
  tab.resize(width, height)
  if not is_own { unpick_link(tab, "clerk", route) }

  for change in ["longer", "less"] {
    button = "Pause {change} at stop {seed}"
    tab.hover(button)
    before = pause_layout(tab)
    for _ in 0..15 {
      tab.click(button)
      expect pause_layout(tab) == before
    }
  }
}

test "a pause stops at 40 seconds, and asking for more is no step to undo" {
  tab = open_with_route("clerk", "69.8.39")
  tab.click("Pause longer at stop 1")
  expect shown_route(tab) == "69.8.40" and tab.is_disabled("Pause longer at stop 1")
  tab.press("p")
  expect shown_route(tab) == "69.8.40" and saved_route(tab, "clerk") == "69.8.40"
  tab.click("Undo")
  expect shown_route(tab) == "69.8.39" and tab.is_disabled("Undo")
}
