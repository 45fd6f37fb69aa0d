import test_tabs { css, open_tab, wait }
import ../page_helpers { heading, mark, mark_first_seam, point_to, shown_route }

with test_tabs

test "each exercise keeps its own route, and turning the page stops the machine" {
  tab = open_tab("/")
  tab.set_frame_rate(5)
  mark_first_seam(tab)
  tab.click("Press the treadle")
  wait(1s)
  tab.click("Exercise 3")
  expect shown_route(tab) == "" and tab.is_disabled("Undo")
  mark(tab, 0, 100)
  tab.reload()
  expect shown_route(tab) == "0.100.0"
  tab.click("Exercise 1")
  expect shown_route(tab) == "69.8.0_162.32.0_142.163.0"
}

test "the seventh tab opens at number 1, and later at the walk-in who was last open" {
  tab = open_tab("/")
  tab.click("Walk-ins")
  expect tab.texts(css("h2")) == ["Walk-in 1. Mr Mensah"]
  expect tab.texts(css(".caption")) == ["Fig. 13. The customer is pinned, and in a hurry."]
  tab.visit("/?exercise=walk_in_200")
  expect tab.texts(css("[role=tab][aria-selected=true]")) == ["Walk-ins"]

  // Another tab's choice doesn't take this one's place.
  _ = open_tab("/?exercise=walk_in_9")
  tab.click("Walk-ins")
  expect heading(tab) == "Walk-in 200."
  tab.press("left")
  tab.reload()
  expect heading(tab) == "Exercise 6."
  tab.click("Walk-ins")
  expect heading(tab) == "Walk-in 200."
}

test "a link to the walk-in who's open already makes him the last" {
  tab = open_tab("/?exercise=walk_in_200")
  tab.store(:local, "trousers.walk_in", "9")
  tab.visit("/?exercise=walk_in_200")
  expect tab.stored(:local, "trousers.walk_in") == "200"
}

test "a drag doesn't outlast the route that the book's answer replaces" {
  tab = open_tab("/")
  tab.click("A hint")
  point_to(tab, 0, 100)
  tab.pointer_down()
  tab.press_in("Copy the answer from the back of the book", "enter")
  tab.pointer_up()
  expect shown_route(tab) == "69.8.0_162.32.6_142.163.0"
}
