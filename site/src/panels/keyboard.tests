import test_tabs { css, open_tab }
import ../page_helpers { mark_first_seam, open_with_route, point_to, sew_at_once, shown_route }

with test_tabs

test "the keys change the route, but not while it's being sewn" {
  tab = open_tab("/")
  mark_first_seam(tab)
  for key in ["backspace", "p", "p", "p", "shift+p", ".", ".", ","] { tab.press(key) }
  expect tab.texts(css(".pause span")) == ["0 s", "2 s"] and tab.value("Moment shown") == "25"
  for key in ["t", "backspace", "ctrl+z", "t", "t"] { tab.press(key) }
  expect tab.texts(css(".pause span")) == ["0 s", "2 s"]
  tab.press("ctrl+z")
  expect tab.texts(css(".pause span")) == ["0 s", "3 s"]
}

test "each press of T takes one step, whichever control had the focus" {
  set_time_limit(120s)
  tab = open_tab("/")
  mark_first_seam(tab)
  for control in ["Show stop 1", "Clear", "Moment shown", "Crosses his legs.", css("#plan")] {
    tab.focus(control)
    for next in ["Skip to the end", "Unpick", "Press the treadle"] {
      tab.press("t")
      expect tab.texts(css(".treadle")) == [next]
    }
  }
}

test "Escape calls off a drag" {
  tab = open_tab("/")
  mark_first_seam(tab)
  tab.pointer_down()
  point_to(tab, 300, 0)
  expect shown_route(tab) == "69.8.0_162.32.0_300.0.0"
  tab.press("escape")
  tab.pointer_up()
  expect shown_route(tab) == "69.8.0_162.32.0_142.163.0"
}

test "I adds a stop after the selected one, which is selected and saved" {
  tab = open_with_route("clerk", "69.8.0_162.32.6_142.163.0")
  tab.click("Show stop 2")
  tab.press("i")
  expect tab.texts(css(".stop.selected")) == ["3"]
  tab.reload()
  expect shown_route(tab) == "69.8.0_162.32.6_152.97.0_142.163.0"
  _ = sew_at_once(tab)
  expect tab.is_visible("Clean work")
  tab.click("Dragging, and the keys")
  expect tab.is_visible("Add a stop after the selected one")
}

test "I does nothing with no stop selected, or during the sewing, or after it" {
  tab = open_with_route("clerk", "69.8.0_162.32.6_142.163.0")
  tab.press_in(css("#plan"), "up")
  tab.press("i")
  expect tab.count(css(".aim")) == 1
  tab.click("Show stop 1")
  for key in ["t", "i", "t", "i", "t"] { tab.press(key) }
  expect shown_route(tab) == "69.8.0_162.32.6_142.163.0" and tab.is_disabled("Undo")
}
