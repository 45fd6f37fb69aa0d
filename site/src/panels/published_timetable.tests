import test_tabs { css, open_tab }

with test_tabs

test "the highlight is on the latest line that has begun, even if the one before was chosen" {
  tab = open_tab("/?exercise=walk_in_240")
  expect tab.texts(css(".timetable tr", showing: "Uncrosses")) == ["4 s Uncrosses his legs."]
  tab.click("Uncrosses his legs.")
  expect tab.texts(css(".playhead")) == ["5.0 s"]
  expect tab.texts(css(".timetable tr:has([aria-current])"))
    == ["5 s The goat comes to lean on the left shin."]
}
