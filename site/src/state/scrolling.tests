import test_tabs { css, open_blank_tab }
import ../page_helpers { are_on_screen }

with test_tabs

// report.tests and sharing.tests have the tests of what each scroll brings on screen.
test "a link plays from the top of the page, which scrolls only once it's unpicked" {
  tab = open_blank_tab()
  tab.resize(667, 375)
  tab.visit("/?exercise=clerk&route=69.8.0")
  expect tab.bounding_box(css("html")).y == 0.0 and not are_on_screen(tab, [css("#figure")], 375)
  tab.press(",")
  expect are_on_screen(tab, [css("#figure")], 375)
}
