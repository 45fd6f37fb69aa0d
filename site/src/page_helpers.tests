// Steps and questions that the page's tests share. Points are in the figure's own units.
import json
import test_tabs { BoundingBox, BrowserTab, css, open_blank_tab }
import ./state/notebook { Work }

// Opens an exercise, with this route saved as the player's own.
pub fn open_with_route(exercise: Str, route: Str) -> BrowserTab {
  tab = open_blank_tab()
  tab.store(:local, "trousers.work", "\{\"{exercise}\":\{\"route\":\"{route}\"}}")
  tab.visit("/?exercise={exercise}")
  tab
}

// Opens the page, with the same JSON saved as the work on each of these customers.
pub fn open_with_work(ids: [Text], work: Str) -> BrowserTab {
  tab = open_blank_tab()
  tab.store(:local, "trousers.work", "\{{ids.map(id => "\"{id}\":{work}").join(",")}}")
  tab.visit("/")
  tab
}

pub fn call_number(tab: BrowserTab, typed: Str) {
  tab.type("Customer number", typed)
  tab.press_in("Customer number", "enter")
}

pub fn served(tab: BrowserTab) -> Text { tab.texts(css(".served")).join("") }

pub fn point_to(tab: BrowserTab, x: F64, y: F64) { tab.point_at(css("#plan"), x, y) }

pub fn mark(tab: BrowserTab, x: F64, y: F64) {
  point_to(tab, x, y)
  tab.pointer_down()
  tab.pointer_up()
}

// Clicks near the first customer's pins at the hip, the knee and the ankle.
pub fn mark_first_seam(tab: BrowserTab) {
  mark(tab, 72, 10)
  mark(tab, 165, 30)
  mark(tab, 140, 166)
}

// The route as it would be written in a link, from the figure's line and the table's pauses.
pub fn shown_route(tab: BrowserTab) -> Text {
  points = (tab.attribute(css(".route"), "points") else "").replace(".0", "").replace(",", ".")
  (places, pauses) = (points.words().list(), tab.texts(css(".pause span")))
  expect places.size == pauses.size
  List
    .filled_by(places.size, index => "{places[index]}.{pauses[index].replace(" s", "")}")
    .join("_")
}

// Sews the route without watching, and returns the caption.
pub fn sew_at_once(tab: BrowserTab) -> Text {
  tab.click("Press the treadle")
  tab.press_in("Skip to the end", "enter")
  tab.texts(css(".caption")).join("")
}

pub fn sew_the_answer(tab: BrowserTab) -> Text {
  tab.click("A hint")
  tab.click("Copy the answer from the back of the book")
  sew_at_once(tab)
}

// Such as "Exercise 2." or "Walk-in 17."
pub fn heading(tab: BrowserTab) -> Text { tab.texts(css("h2 span")).join("").trim() }

// The names of all that's drawn in pale ink, sorted.
pub fn pale_things(tab: BrowserTab) -> List<Text> {
  List
    .filled_by(
      tab.count(css(".pale")),
      index => tab.attribute(css(":nth-child({index + 1} of .pale)"), "data-thing")
        else "a part of the shop",
    )
    .sorted()
}

pub fn tap(tab: BrowserTab, x: F64, y: F64) {
  tab.finger_down(css("#plan"), x, y)
  tab.finger_up()
}

// The player's own route for a customer, as it would be written in a link.
pub fn saved_route(tab: BrowserTab, exercise: Str) -> Text {
  work = json.decode<Map<Text, Work>>(tab.stored(:local, "trousers.work") else "\{}")
  work.get(exercise)?.route else ""
}

// Whether all of each target shows in a window of this height. Each has to match just one element.
pub fn are_on_screen(tab: BrowserTab, targets: [Text], height: Int) -> Bool {
  targets
    .map(it => tab.bounding_box(it))
    .all(box => 0.0 <= box.y and box.y + box.height <= F64(height))
}

// Whether the box is in the frame, with at least `margin` pixels to spare on each side.
pub fn is_inside(box: BoundingBox, frame: BoundingBox, margin: F64 = 0.0) -> Bool {
  frame.x + margin <= box.x
    and box.x + box.width <= frame.x + frame.width - margin
    and frame.y + margin <= box.y
    and box.y + box.height <= frame.y + frame.height - margin
}

// Turns the wheel until the top of the element is `y` pixels down the window, or as near as it
// goes.
pub fn scroll_until(tab: BrowserTab, selector: Str, y: F64) {
  tab.hover(css(selector))  // This may scroll too, so it comes before the measuring.
  tab.scroll_by(css(selector), 0.0, tab.bounding_box(css(selector)).y - y)
}

// Follows a friend's link, skips to the end and unpicks.
pub fn unpick_link(tab: BrowserTab, exercise: Str, route: Str) {
  tab.visit("/?exercise={exercise}&route={route}")
  tab.click("Skip to the end")
  tab.press_in("Unpick", "enter")
}

// Presses the middle of the button, and then the same spot of the window, whatever has come there.
pub fn press_one_spot(tab: BrowserTab, button: Str, times: Int, is_finger: Bool) {
  tab.hover(button)
  box = tab.bounding_box(button)
  for _ in 0..times {
    if is_finger {
      page = tab.bounding_box(css("html"))
      tab.finger_down(css("html"), box.x + box.width / 2.0, box.y + box.height / 2.0 - page.y)
      tab.finger_up()
    } else {
      tab.pointer_down()
      tab.pointer_up()
    }
  }
}
