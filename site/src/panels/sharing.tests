import test_tabs { css, open_tab, wait }
import ../page_helpers { drawn_route, mark, mark_first_seam, sew_at_once }

with test_tabs

test "a link has the same result in another browser, at any frame rate" {
  set_time_limit(120s)
  tab = open_tab("/")
  mark_first_seam(tab)
  caption = sew_at_once(tab)
  tab.click("Copy a link to this")
  (_, query) = (tab.copied() else "").cut('?')

  friend = open_tab("/?{query else ""}", browser: "phone")
  friend.set_frame_rate(each(2, 7))
  wait(22s)
  expect friend.texts(css(".caption")) == [caption]
  expect friend.attribute(css(".stretched-thread"), "d")
    == tab.attribute(css(".stretched-thread"), "d")
}

test "a friend's solution neither replaces one's own route nor earns a pass" {
  tab = open_tab("/")
  mark(tab, 0, 100)
  tab.visit("/?exercise=clerk&route=69.8.0_162.32.6_142.163.0")
  tab.click("Skip to the end")
  expect tab.is_visible("Clean work")
  tab.reload()
  expect drawn_route(tab) == "0,100" and tab.count(css("[role=tab] svg")) == 0
}

test "a click on a stop of a friend's route doesn't replace one's own" {
  tab = open_tab("/")
  mark(tab, 0, 100)
  tab.visit("/?exercise=clerk&route=69.8.0_162.32.6_142.163.0")
  for _ in 0..2 { tab.press("t") }
  mark(tab, 162, 32)
  tab.reload()
  expect drawn_route(tab) == "0,100"
}

test "a damaged link just opens the book" {
  tab = open_tab(each("/?exercise=clerk&route=69.8", "/?exercise=nobody&route=69.8.0"))
  expect drawn_route(tab) == "" and tab.is_disabled("Press the treadle")
}
