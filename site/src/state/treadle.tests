import test_tabs { css, open_tab, wait }
import ../page_helpers { mark_first_seam, shown_route }

with test_tabs

test "the pins come out as the needle passes, and the route can't be changed meanwhile" {
  tab = open_tab("/")
  tab.set_frame_rate(10)
  expect tab.is_disabled("Press the treadle")
  mark_first_seam(tab)
  tab.double_click("Press the treadle")
  expect tab.count(css(".pin")) == 10 and tab.is_disabled("Clear")

  // By now the needle is at the knee, with the shin's five pins to go.
  wait(2s)
  expect tab.count(css(".pin")) == 5 and tab.count(css(".blunder")) == 0
  wait(1500ms)
  expect tab.count(css(".scene [data-thing=bicycle] .stitch")) == 1
    and tab.count(css(".blunder")) == 2
  expect tab.count(css(".scene [data-thing=newspaper] .stitch")) == 0
}

test "moving the slider calls off the sewing, and keeps the route" {
  tab = open_tab("/")
  tab.set_frame_rate(10)
  mark_first_seam(tab)
  tab.click("Press the treadle")
  wait(1s)
  tab.type("Moment shown", "40")
  wait(1s)
  expect tab.value("Moment shown") == "40" and tab.count(css(".stitch")) == 0
  expect shown_route(tab) == "69.8.0_162.32.0_142.163.0"
}
