import test_tabs { css, role, wait }
import ../page_helpers { drawn_route, open_with_route }

with test_tabs

test "each stop but the last can have one added after it, as one step to undo" {
  tab = open_with_route("clerk", "69.8.0_162.32.6_142.163.0")
  tab.hover("Add a stop after stop 1")
  wait(1s)
  expect tab.texts(role(:tooltip)) == ["Add a stop after this one"]
  tab.click("Add a stop after stop 1")
  expect drawn_route(tab) == "69,8 115,20 162,32 142,163"
  expect tab.texts(css(".pause span")) == ["0 s", "0 s", "6 s", "0 s"]
  expect tab.is_visible("Add a stop after stop 3")
  tab.click("Undo")
  expect drawn_route(tab) == "69,8 162,32 142,163" and not tab.is_visible("Add a stop after stop 3")
  tab.click("Show stop 3")
  tab.press("i")
  expect drawn_route(tab) == "69,8 162,32 142,163"
    and tab.is_disabled("Undo")
    and tab.is_enabled("Redo")
}

test "a stop can be added between two close ones, and the table fits a phone" {
  tab = open_with_route("clerk", "-10.5.2_-13.6.0")
  tab.resize(390, 800)
  tab.click("Add a stop after stop 1")
  expect drawn_route(tab) == "-10,5 -11,5 -13,6"
  expect tab.texts(css(".pause span")) == ["2 s", "0 s", "0 s"]
  expect tab.bounding_box(css(".stops table")).width <= tab.bounding_box(css(".plate")).width

  // A cell cuts off whatever is too wide for it.
  for column in ["first", "last"] {
    cell = tab.bounding_box(css(".stops thead tr > :{column}-child"))
    for button in tab.bounding_boxes(css(".stops tbody tr > :{column}-child button")) {
      expect button.width > 30.0 and cell.x <= button.x <= cell.x + cell.width - button.width
    }
  }
}
