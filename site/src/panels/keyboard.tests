import test_tabs { css, open_tab }
import ../page_helpers { drawn_route, mark_first_seam, point_to }

with test_tabs

test "the keys change the route, but not while it's being sewn" {
  tab = open_tab("/")
  mark_first_seam(tab)
  for key in ["backspace", "p", "p", "p", "shift+p", ".", ".", ","] { tab.press(key) }
  expect tab.texts(css(".pause span")) == ["0 s", "2 s"] and tab.value("Moment shown") == "25"
  for key in ["t", "backspace", "ctrl+z", "t", "t"] { tab.press(key) }
  expect tab.texts(css(".pause span")) == ["0 s", "2 s"]
  tab.press("ctrl+z")
  expect tab.texts(css(".pause span")) == ["0 s", "3 s"]
}

test "each press of T takes one step, whichever control had the focus" {
  set_time_limit(120s)
  tab = open_tab("/")
  mark_first_seam(tab)
  for control in ["Show stop 1", "Clear", "Moment shown", "Crosses his legs.", css("#plan")] {
    tab.focus(control)
    for next in ["Skip to the end", "Unpick", "Press the treadle"] {
      tab.press("t")
      expect tab.texts(css(".treadle")) == [next]
    }
  }
}

test "Escape calls off a drag" {
  tab = open_tab("/")
  mark_first_seam(tab)
  tab.pointer_down()
  point_to(tab, 300, 0)
  expect drawn_route(tab) == "69,8 162,32 300,0"
  tab.press("escape")
  tab.pointer_up()
  expect drawn_route(tab) == "69,8 162,32 142,163"
}
