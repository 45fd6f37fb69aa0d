import test_tabs { BrowserTab, css, open_tab, wait }
import ../page_helpers { heading, mark, mark_first_seam, sew_at_once, sew_the_answer, shown_route }

with test_tabs

test "the answers in the back of the book earn the diploma" {
  set_time_limit(120s)
  tab = open_tab("/")
  for figure in [2, 4, 6, 8, 10] {
    expect sew_the_answer(tab).starts_with("Fig. {figure}. ")
    expect tab.is_visible("Clean work") and tab.count(css(".diploma")) == 0
    tab.click("Next customer")
  }

  expect sew_the_answer(tab)
    == "Fig. 12. The customer is joined to nothing, and may now be married."
  expect tab.count(css(".diploma")) == 1
}

test "a pass and a filled order are both kept, through later failures and a reload" {
  tab = open_tab("/")
  _ = sew_the_answer(tab)
  tab.click("Unpick")
  tab.click("Clear")
  mark_first_seam(tab)
  for _ in 0..2 { tab.click("Pause longer at stop 1") }
  expect sew_at_once(tab) == "Fig. 2. The customer has acquired a newspaper and a bicycle."
  expect tab.is_visible("As ordered")
  tab.reload()
  expect tab.has_text(css("[role=tab][aria-selected=true]"), "passed")
  expect tab.has_text(css("[role=tab][aria-selected=true]"), "order filled")
  expect tab.count(css("[role=tab] svg")) == 2
}

test "each exercise keeps its own route, and turning the page stops the machine" {
  tab = open_tab("/")
  tab.set_frame_rate(5)
  mark_first_seam(tab)
  tab.click("Press the treadle")
  wait(1s)
  tab.click("Exercise 3")
  expect shown_route(tab) == "" and tab.is_disabled("Undo")
  mark(tab, 0, 100)
  tab.reload()
  expect shown_route(tab) == "0.100.0"
  tab.click("Exercise 1")
  expect shown_route(tab) == "69.8.0_162.32.0_142.163.0"
}

test "two tabs on different exercises don't lose each other's work" {
  (first, second) = (open_tab("/"), open_tab("/"))
  second.click("Exercise 2")
  mark(first, 0, 100)
  mark(second, 20, 150)
  mark(first, 40, 100)
  first.reload()
  expect shown_route(first) == "20.150.0"
  first.click("Exercise 1")
  expect shown_route(first) == "0.100.0_40.100.0"
}

test "a tab that was left open doesn't erase the route that another has made since" {
  (first, second) = (open_tab("/"), open_tab("/"))
  mark_first_seam(first)
  mark(second, 0, 100)
  first.reload()
  expect shown_route(first) == "69.8.0_162.32.0_142.163.0_0.100.0"
}

test "the seventh tab opens at number 1, and later at the walk-in who was last open" {
  tab = open_tab("/")
  tab.click("Walk-ins")
  expect tab.texts(css("h2")) == ["Walk-in 1. Mr Mensah"]
  expect tab.texts(css(".caption")) == ["Fig. 13. The customer is pinned, and in a hurry."]
  tab.visit("/?exercise=walk_in_200")
  expect tab.texts(css("[role=tab][aria-selected=true]")) == ["Walk-ins"]

  // Another tab's choice doesn't take this one's place.
  _ = open_tab("/?exercise=walk_in_9")
  tab.click("Walk-ins")
  expect heading(tab) == "Walk-in 200."
  tab.press("left")
  tab.reload()
  expect heading(tab) == "Exercise 6."
  tab.click("Walk-ins")
  expect heading(tab) == "Walk-in 200."
}
