import random
import test_tabs { BrowserTab, css, open_tab, wait }
import ../page_helpers {
  are_on_screen, heading, mark, mark_first_seam, open_with_route, press_one_spot, saved_route,
  scroll_until, sew_at_once, shown_route, unpick_link,
}
import ../queue/walk_ins { walk_in }

with test_tabs

const warning = css("p", showing: "came from a link")

test "a link has the same result in another browser, at any frame rate" {
  set_time_limit(120s)
  tab = open_tab("/")
  mark_first_seam(tab)
  caption = sew_at_once(tab)
  tab.click("Copy a link to this")
  (_, query) = (tab.copied() else "").cut('?')

  friend = open_tab("/?{query else ""}", browser: "phone")
  friend.set_frame_rate(each(2, 7))
  wait(22s)
  expect friend.texts(css(".caption")) == [caption]
  expect friend.attribute(css(".stretched-thread"), "d")
    == tab.attribute(css(".stretched-thread"), "d")
}

test "a friend's solution neither replaces one's own route nor earns a pass" {
  tab = open_tab("/")
  mark(tab, 0, 100)
  tab.visit("/?exercise=clerk&route=69.8.0_162.32.6_142.163.0")
  tab.click("Skip to the end")
  expect tab.is_visible("Clean work")
  tab.reload()
  expect shown_route(tab) == "0.100.0" and tab.count(css("[role=tab] svg")) == 0
}

test "a click on a stop of a friend's route doesn't replace one's own" {
  tab = open_tab("/")
  mark(tab, 0, 100)
  tab.visit("/?exercise=clerk&route=69.8.0_162.32.6_142.163.0")
  for _ in 0..2 { tab.press("t") }
  mark(tab, 162, 32)
  tab.reload()
  expect shown_route(tab) == "0.100.0"
}

// All that can be done to the route below without making a different one.
type Look = click_stop | show_stop | pause_less | push_on_edge | undo | redo | later | sew

test "nothing that's saved changes, however a friend's route is looked over" {
  set_time_limit(120s)
  tab = open_tab("/")
  mark(tab, 475, 0)
  saved = tab.stored(:local, "trousers.work") else panic("the route wasn't saved")
  tab.visit("/?exercise=clerk&route=475.-100.0_475.0.0")
  for _ in 0..2 { tab.press("t") }

  var dice = random.new(each(1, 2)), looks = Look.all[..] + Look.all
  dice.shuffle(edit looks)
  for look in looks {
    match look {
      :click_stop => mark(tab, 475, 0)
      :show_stop => tab.click("Show stop 1")
      :pause_less => tab.press("shift+p")
      :push_on_edge => tab.press_in(css("#plan"), "shift+right")
      :undo => tab.press("ctrl+z")
      :redo => tab.press("ctrl+shift+z")
      :later => tab.press(".")
      :sew => for _ in 0..3 { tab.press("t") }
    }

    expect tab.stored(:local, "trousers.work") == saved
  }
}

test "a friend's route comes with a warning, and is one's own once it's changed" {
  tab = open_tab("/?exercise=clerk&route=69.8.0_162.32.0")
  for _ in 0..2 { tab.press("t") }
  expect tab.is_visible(warning)
  tab.click("Remove stop 1")
  expect not tab.is_visible(warning)
  tab.reload()
  expect shown_route(tab) == "162.32.0"
}

test "the book's answer earns a pass, even just after a link to the same route" {
  tab = open_tab("/?exercise=clerk&route=69.8.0_162.32.6_142.163.0")
  tab.click("A hint")
  tab.click("Copy the answer from the back of the book")
  _ = sew_at_once(tab)
  expect tab.is_visible("Next customer")
}

test "a damaged link just opens the book" {
  tab = open_tab(each("/?exercise=clerk&route=69.8", "/?exercise=nobody&route=69.8.0"))
  expect shown_route(tab) == "" and tab.is_disabled("Press the treadle")
}

test "a link to a walk-in plays, and neither replaces one's own route nor passes him" {
  set_time_limit(120s)
  tab = open_tab("/?exercise=walk_in_17")
  mark(tab, 0, 0)
  saved = tab.stored(:local, "trousers.work")
  tab.visit("/?exercise=walk_in_17&route=-250.-335.0")
  tab.click("Skip to the end")
  expect tab.texts(css(".caption")) == ["Fig. 46. The customer is ventilated."]
  tab.click("Copy a link to this")
  expect (tab.copied() else "").ends_with("/?exercise=walk_in_17&route=-250.-335.0")
  tab.reload()
  expect shown_route(tab) == "0.0.0"

  tab.visit("/?exercise=walk_in_17&route={write_route(walk_in(17).solution)}")
  tab.click("Skip to the end")
  expect tab.is_visible("Clean work") and tab.stored(:local, "trousers.work") == saved
}

test "a link to a number outside the queue leaves the page where it was" {
  tab = open_tab("/?exercise=walk_in_17")
  tab.visit("/?exercise=walk_in_{each(0, 366)}&route=69.8.0")
  expect heading(tab) == "Walk-in 17." and tab.is_disabled("Press the treadle")
}

test "a link may have a pause of 40 seconds, and is ignored if it has a longer one" {
  tab = open_tab("/?exercise=goalkeeper&route=69.8.41")
  expect heading(tab) == "Exercise 1." and shown_route(tab) == ""
  tab.visit("/?exercise=goalkeeper&route=69.8.40")
  expect heading(tab) == "Exercise 2." and tab.is_visible("Skip to the end")
  for _ in 0..2 { tab.press("t") }
  expect shown_route(tab) == "69.8.40"
}

const answer = "69.8.0_162.32.6_142.163.0"

test "a link to one's own route has no warning, earns its pass, and is no step to undo" {
  tab = open_with_route("clerk", answer)
  tab.visit("/?exercise=clerk&route={answer}")
  expect tab.is_visible("Skip to the end") and tab.count(warning) == 0
  tab.click("Skip to the end")
  expect tab.is_visible("Clean work")
  expect tab.has_text(css("[role=tab][aria-selected=true]"), "passed")
  tab.click("Unpick")
  expect shown_route(tab) == answer and tab.is_disabled("Undo")
}

const own_route = "0.100.3"
const friends_route = "69.8.5_139.26.0_162.32.0_142.163.0"

// Returns a tab that's sewing a friend's route, with `own_route` saved for exercise 1.
fn open_while_sewing() -> BrowserTab {
  tab = open_with_route("clerk", own_route)
  tab.visit("/?exercise=clerk&route=69.8.0")
  expect tab.is_visible("Skip to the end") and tab.is_visible(warning)
  tab
}

test "copying the answer stops a friend's route, and Undo goes back through it to one's own" {
  tab = open_while_sewing()
  tab.click("A hint")
  tab.click("Copy the answer from the back of the book")
  expect tab.is_visible("Press the treadle") and tab.count(warning) == 0
  expect saved_route(tab, "clerk") == answer
  tab.click("Undo")
  expect shown_route(tab) == "69.8.0" and tab.is_visible(warning)
  expect saved_route(tab, "clerk") == own_route
  tab.click("Undo")
  expect shown_route(tab) == own_route and tab.count(warning) == 0
}

test "turning the page stops a friend's route, and forgets it" {
  tab = open_while_sewing()
  tab.click("Exercise 2")
  expect tab.is_visible("Press the treadle") and tab.count(warning) == 0
  tab.click("Exercise 1")
  expect shown_route(tab) == own_route and tab.is_disabled("Undo")
}

// Returns the tab, with `own_route` saved for walk-in 240, and its height.
fn open_at_each_size() -> (BrowserTab, Int) {
  (width, height) = each((1366, 650), (390, 800), (844, 390), (667, 375))
  tab = open_with_route("walk_in_240", own_route)
  tab.resize(width, height)
  tab.set_frame_rate(4)
  (tab, height)
}

fn expect_warning_with_figure(tab: BrowserTab, height: Int) {
  expect are_on_screen(tab, [warning, css("#figure")], height)
  expect not tab.bounding_box(warning).overlaps(tab.bounding_box(css("#figure")))
}

test "the warning is on screen with the figure, which stays put when a click takes the route over" {
  set_time_limit(120s)
  (tab, height) = open_at_each_size()
  unpick_link(tab, "walk_in_240", friends_route)
  expect_warning_with_figure(tab, height)

  figure = tab.bounding_box(css(".plate"))
  mark(tab, -142, 163)
  expect saved_route(tab, "walk_in_240") == "{friends_route}_-142.163.0"
  expect tab.count(warning) == 0 and tab.bounding_box(css(".plate")) == figure
  for _ in 0..2 { tab.click("Undo") }
  expect saved_route(tab, "walk_in_240") == own_route and shown_route(tab) == own_route
}

type Unpicking = by_treadle | by_key | by_earlier_key | by_tape | by_timetable | by_report

test "however a friend's route is unpicked, the figure and the warning come on screen" {
  set_time_limit(120s)
  (tab, height) = open_at_each_size()
  tab.visit("/?exercise=walk_in_240&route={friends_route}_0.-216.0")
  for way in Unpicking.all {
    tab.click("Skip to the end")
    tab.hover("A hint")
    match way {
      :by_treadle => tab.press_in("Unpick", "enter")
      :by_key => tab.press("t")
      :by_earlier_key => tab.press(",")
      :by_tape => tab.type("Moment shown", "10")
      :by_timetable => tab.click("Stands up and leaves, sewn or not.")
      :by_report => tab.click(css(".faults li:first-child button"))
    }

    expect_warning_with_figure(tab, height)
    tab.press("t")
  }

  expect saved_route(tab, "walk_in_240") == own_route
}

test "wherever a friend's route can be made to replace one's own, the warning is on screen" {
  set_time_limit(120s)
  (tab, height) = open_at_each_size()
  tab.visit("/?exercise=walk_in_240&route={friends_route}")
  tab.click("A hint")

  // He's sewing, then he has left, and then the route is unpicked.
  for _ in 0..3 {
    tab.hover("Copy the answer from the back of the book")
    expect are_on_screen(tab, [warning], height)
    tab.press("t")
  }

  tab.press(",")
  for control in [css("#plan"), "Clear", "Same on the other leg", "Remove stop 4"] {
    tab.click(control)
    expect tab.count(warning) == 0

    // Undo brings the friend's route back, and a second press has to find it at the same spot.
    tab.hover("Undo")
    undo = tab.bounding_box("Undo")
    tab.click("Undo")
    expect are_on_screen(tab, [warning], height)
    expect tab.bounding_box("Undo") == undo
  }
}

test "a double press that unpicks marks nothing, though it scrolls the figure under the pointer" {
  set_time_limit(120s)
  tab = open_with_route("walk_in_240", own_route)
  tab.resize(390, 800)
  tab.visit("/?exercise=walk_in_240&route={friends_route}")
  tab.click("Skip to the end")
  scroll_until(tab, ".treadle", 100.0)
  pressed = tab.bounding_box("Unpick")
  press_one_spot(tab, "Unpick", 2, each(false, true))
  expect tab.bounding_box(css(".plate")).overlaps(pressed)
  expect saved_route(tab, "walk_in_240") == own_route

  // A later press there is meant.
  wait(1s)
  page = tab.bounding_box(css("html"))
  tab.finger_down(css("html"), 195.0, pressed.y + pressed.height / 2.0 - page.y)
  tab.finger_up()
  expect saved_route(tab, "walk_in_240").starts_with("{friends_route}_")
}
