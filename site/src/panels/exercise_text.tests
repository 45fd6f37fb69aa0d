import test_tabs { css, open_tab }
import ../page_helpers { mark, mark_first_seam, sew_at_once, sew_the_answer, shown_route }

with test_tabs

test "the answers in the back of the book earn the diploma" {
  set_time_limit(120s)
  tab = open_tab("/")
  for figure in [2, 4, 6, 8, 10] {
    expect sew_the_answer(tab).starts_with("Fig. {figure}. ")
    expect tab.is_visible("Clean work") and tab.count(css(".diploma")) == 0
    tab.click("Next customer")
  }

  expect sew_the_answer(tab)
    == "Fig. 12. The customer is joined to nothing, and may now be married."
  expect tab.count(css(".diploma")) == 1
}

test "a pass and a filled order are both kept, through later failures and a reload" {
  tab = open_tab("/")
  _ = sew_the_answer(tab)
  tab.click("Unpick")
  tab.click("Clear")
  mark_first_seam(tab)
  for _ in 0..2 { tab.click("Pause longer at stop 1") }
  expect sew_at_once(tab) == "Fig. 2. The customer has acquired a newspaper and a bicycle."
  expect tab.is_visible("As ordered")
  tab.reload()
  expect tab.has_text(css("[role=tab][aria-selected=true]"), "passed")
  expect tab.has_text(css("[role=tab][aria-selected=true]"), "order filled")
  expect tab.count(css("[role=tab] svg")) == 2
}

test "two tabs on different exercises don't lose each other's work" {
  (first, second) = (open_tab("/"), open_tab("/"))
  second.click("Exercise 2")
  mark(first, 0, 100)
  mark(second, 20, 150)
  mark(first, 40, 100)
  first.reload()
  expect shown_route(first) == "20.150.0"
  first.click("Exercise 1")
  expect shown_route(first) == "0.100.0_40.100.0"
}

test "a tab that was left open doesn't erase the route that another has made since" {
  (first, second) = (open_tab("/"), open_tab("/"))
  mark_first_seam(first)
  mark(second, 0, 100)
  first.reload()
  expect shown_route(first) == "69.8.0_162.32.0_142.163.0_0.100.0"
}
