import test_tabs { css, open_tab }

with test_tabs

test "the timetable is published, and each line shows what it says" {
  tab = open_tab("/")
  expect tab.texts(css(".timetable tbody tr > :first-child"))
    == ["0 s", "2 s", "4 s", "7 s", "13 s", "15 s"]
  newspaper = css(".scene [data-thing=newspaper]")
  expect (tab.attribute(newspaper, "transform") else "").ends_with(" 0.0,-126.0)")
  tab.click("Lowers it. Afi wheels up her bicycle.")
  expect (tab.attribute(newspaper, "transform") else "").ends_with(" 0.0,-36.0)")
  expect tab.texts(css(".timetable [aria-current]")) == ["Lowers it. Afi wheels up her bicycle."]
}
