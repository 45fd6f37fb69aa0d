import test_tabs { BrowserTab, becomes_true, css, open_tab, wait }
import ../art/marks { Ink }
import ../book/bridegroom
import ../page_helpers {
  are_on_screen, mark, pale_things, saved_route, scroll_until, sew_at_once, tap,
}
import ../rules/notation { write_route }

with test_tabs

// The x and y at the end of an element's transform.
fn place_of(tab: BrowserTab, selector: Str) -> Text {
  transform = tab.attribute(css(selector), "transform") else panic("it has no transform")
  transform.replace("(", " ").replace(")", "").words().list().last() else ""
}

test "the pins move with the leg, and what's behind the leg shows through it" {
  tab = open_tab("/")
  knee_pin = ":nth-child(5 of .pin)"
  expect place_of(tab, knee_pin) == "162.0,32.0"
  tab.click("Crosses his legs.")
  expect place_of(tab, knee_pin) == "112.0,46.0"
  tab.click("Leans over to greet her.")
  expect place_of(tab, ".hidden-parts [data-thing=bicycle]") == "184.0,215.0"
}

test "the needle waits at the stop where it was told to" {
  tab = open_tab("/?exercise=clerk&route=69.8.0_162.32.6_142.163.0")
  tab.set_frame_rate(5)
  wait(3s)
  expect place_of(tab, ".needle-head") == "162.0,32.0"
  wait(2s)
  expect place_of(tab, ".needle-head") == "162.0,32.0"
}

test "the needle stays up as it crosses his face" {
  tab = open_tab("/?exercise=clerk&route=-18.-216.0_18.-216.0_-18.-216.0_18.-216.0")
  tab.set_frame_rate(20)
  wait(700ms)
  for _ in 0..8 {
    wait(50ms)
    expect place_of(tab, ".needle-head").ends_with(",-216.0")
    expect (tab.attribute(css(".needle"), "d") else "").contains(" 0,-16.0 ")
  }
}

test "the needle goes down as it crosses his thigh" {
  tab = open_tab("/?exercise=clerk&route=69.8.0_162.32.0")
  tab.set_frame_rate(20)
  expect becomes_true(
    1s,
    () => not (tab.attribute(css(".needle"), "d") else "").contains(" 0,-16.0 "),
  )
}

test "he leaves with the chair if it's sewn on, and that earns no pass" {
  tab = open_tab("/")
  mark(tab, 100, 48)
  expect sew_at_once(tab) == "Fig. 2. The customer has acquired a chair."
  expect place_of(tab, ".scene [data-thing=yoke]") == "290.0,-126.0"
  chair = tab.bounding_box(css(".scene [data-thing=chair]"))
  expect chair.overlaps(tab.bounding_box(css(".scene [data-thing=yoke]")))
  expect tab.count(css("[role=tab] svg")) == 0 and not tab.is_visible("Next customer")
}

// He's drawn outside the scene, so only the machine's reach keeps the needle off him.
test "no stop can be marked on the tailor" {
  tab = open_tab("/")
  mark(tab, -428, -88)
  furthest = tab.bounding_box(css(".stop circle"))
  skin = tab.bounding_boxes(
    css("#plan :is([fill='{Ink.skin.paint}'], [stroke='{Ink.skin.paint}']):not([data-thing] *)")
  )
  expect skin.all(box => box.x + box.width < furthest.x)
}

test "two things that are sewn together and left behind are both lettered" {
  tab = open_tab("/?exercise=clerk&route=465.141.2")
  tab.click("Skip to the end")
  expect tab.texts(css(".caption")) == ["Fig. 2. The bicycle is now part of Afi’s outfit."]
  expect tab.texts(css(".legend")) == ["a, the bicycle; b, Afi’s outfit."]
  expect tab.texts(css(".callout")) == ["a", "b"]
  expect pale_things(tab) == ["bicycle", "chair", "friend", "newspaper", "pagne"]
}

test "what stays behind is pale in the last figure, and in full ink at an earlier moment" {
  tab = open_tab("/?exercise=clerk&route=69.8.0_162.32.0_142.163.0")
  tab.click("Skip to the end")
  expect pale_things(tab) == ["chair", "friend", "newspaper", "pagne"]
  tab.click("See 3.0 s")
  expect pale_things(tab) == []
}

fn paleness(tab: BrowserTab) -> F64 {
  tab.attribute(css("#pale-ink > :first-child"), "flood-opacity")?.to_float()
    else panic("there's no pale ink")
}

test "things fade by degrees as he walks off, and so does the thread between them" {
  set_time_limit(120s)
  tab = open_tab("/?exercise=clerk&route=330.141.3")
  tab.set_frame_rate(5)
  expect becomes_true(10s, () => tab.has_text(css(".caption"), "The customer rises."))
  expect pale_things(tab) == []
  wait(2400ms)
  expect pale_things(tab).has("bicycle") and 0.2 < paleness(tab) < 0.45
  wait(2s)
  expect paleness(tab) == 0.64
  expect tab.attribute(css(".stretched-thread"), "d") == ""
    and tab.attribute(css(".pale-thread"), "d") != ""
}

test "on a phone that's held sideways, a swipe beside the figure scrolls, and a tap on it marks" {
  (width, height) = each((844, 390), (667, 375))
  tab = open_tab("/")
  tab.resize(width, height)
  scroll_until(tab, ".plate", 4.0)
  expect are_on_screen(tab, [css(".plate")], height)

  (page, treadle) = (tab.bounding_box(css("html")), tab.bounding_box(css(".treadle")))
  tab.finger_down(css("html"), F64(width) - 50.0, 250.0 - page.y)
  tab.finger_move(css("html"), F64(width) - 50.0, 100.0 - page.y)
  tab.finger_up()
  expect tab.bounding_box(css(".treadle")).y < treadle.y - 100.0
  expect are_on_screen(tab, [css(".treadle")], height) and saved_route(tab, "clerk") == ""
  tap(tab, 69, 8)
  expect saved_route(tab, "clerk") == "69.8.0"
}

// The figure takes every swipe for a drag, so there always has to be somewhere else to scroll by.
test "on any phone that's held sideways, the figure fits the height and has a strip beside it" {
  set_time_limit(120s)
  tab = open_tab("/?exercise=bridegroom&route={write_route(bridegroom.exercise.special_solution)}")
  tab.click("Skip to the end")
  if each(false, true) { tab.click("Unpick") }
  for width in [667, 700, 740, 780, 812, 844] {
    for height in [375, 382, 390] {
      tab.resize(width, height)
      plate = tab.bounding_box(css(".plate"))
      expect tab.bounding_box(css("#figure")).height <= F64(height)
      expect plate.x + plate.width + 60.0 <= F64(width) and plate.height >= 0.75 * F64(height)
      expect not tab.overflows_horizontally(css("html"))
    }
  }
}
