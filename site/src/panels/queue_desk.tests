import test_tabs { BrowserTab, css, open_tab, role, wait }
import ../book/contents { Chapter }
import ../page_helpers {
  call_number, heading, mark, open_with_route, open_with_work, served, sew_at_once, sew_the_answer,
  shown_route,
}
import ../queue/walk_ins { walk_in }
import ../rules/notation { write_route }

with test_tabs

test "a walk-in is served once, however often he's sewn, and stays passed" {
  set_time_limit(120s)
  tab = open_tab("/")
  tab.click("Walk-ins")
  expect served(tab) == "Served 0 of 365. Orders filled: 0." and tab.count(css(".queue b")) == 0
  expect sew_the_answer(tab) == "Fig. 14. The customer makes the boat, and takes up one seat."
  expect tab.is_visible("Clean work") and served(tab) == "Served 1 of 365. Orders filled: 0."
  tab.click("Unpick")
  _ = sew_at_once(tab)
  expect served(tab) == "Served 1 of 365. Orders filled: 0."

  tab.click("Unpick")
  for index, marked in walk_in(1).solution {
    for _ in 0..marked.pause { tab.click("Pause less at stop {index + 1}") }
  }

  _ = sew_at_once(tab)
  expect tab.is_visible("To be unpicked") and tab.texts(css(".queue b")) == ["Passed"]
}

test "a filled order is marked and counted, but doesn't serve him" {
  tab = open_with_route("walk_in_365", write_route(walk_in(365).special_solution))
  _ = sew_at_once(tab)
  expect tab.is_visible("As ordered") and tab.texts(css(".queue b")) == ["Order filled"]
  call_number(tab, "364")
  expect served(tab) == "Served 0 of 365. Orders filled: 1." and tab.count(css(".queue b")) == 0
}

test "the field refuses all but the queue's numbers, and sets off none of the page's keys" {
  set_time_limit(120s)
  tab = open_tab("/?exercise=walk_in_7")
  mark(tab, 0, 100)
  mark(tab, 40, 100)
  tab.click("Show stop 1")
  for wrong in ["0", "366", "2.5", "tit", ""] {
    tab.press_in("Customer number", "end")
    for _ in 0..4 { tab.press("backspace") }
    for key in wrong.chars { tab.press("{key}") }
    tab.press("enter")
    expect tab.value("Customer number") == wrong
    expect tab.texts(role(:alert)) == ["The queue runs from 1 to 365."]
    expect heading(tab) == "Walk-in 7." and shown_route(tab) == "0.100.0_40.100.0"
    expect tab.is_visible("Press the treadle") and tab.value("Moment shown") == "0"
  }

  call_number(tab, "8")
  expect tab.count(role(:alert)) == 0 and shown_route(tab) == "" and tab.is_disabled("Undo")
  call_number(tab, "7")
  expect shown_route(tab) == "0.100.0_40.100.0"
  tab.reload()
  expect shown_route(tab) == "0.100.0_40.100.0"
}

test "calling another customer stops the machine, and calling the same one doesn't" {
  tab = open_with_route("walk_in_7", "0.100.0")
  tab.click("Press the treadle")
  call_number(tab, " 7 ")
  expect tab.is_visible("Skip to the end")
  tab.type("Customer number", "8")
  tab.click("Open")
  expect heading(tab) == "Walk-in 8." and tab.is_disabled("Press the treadle")
}

fn all_about_him(tab: BrowserTab) -> List<Text> {
  tab.click("A hint")
  tab.click("Copy the answer from the back of the book")
  layers =
    List.filled_by(tab.count(css(".scene > g")), index => ".scene > g:nth-child({index + 1})")
  [".brief > p", ".timetable td", ".notes p"].flat_map(it => tab.texts(css(it)))
    + [shown_route(tab)]
    + layers.filter_map(it => tab.attribute(css(it), "transform"))
    + layers.filter_map(it => tab.attribute(css("{it} > :last-child"), "d"))
    + ["#cloth path", "#shirting path"].filter_map(it => tab.attribute(css(it), "d"))
}

test "a number is the same customer in another browser, on another day, after other customers" {
  set_time_limit(120s)
  first = open_tab("/?exercise=walk_in_200")
  expected = all_about_him(first)

  // The browser's customer is also the one that the other tests have checked.
  expect expected.has(walk_in(200).brief) and expected.has(walk_in(200).hint)

  wait(72h)
  second = open_tab("/?exercise=walk_in_1", browser: "phone")
  for number in 1..=5 {
    call_number(second, "{number}")
    _ = sew_the_answer(second)
  }

  for number in ["365", "200"] { call_number(second, number) }
  expect all_about_him(second) == expected and served(second).starts_with("Served 5 ")
}

test "two tabs serve a customer each, and both count the two" {
  set_time_limit(120s)
  tabs = [12, 13].map(number => open_tab("/?exercise=walk_in_{number}"))
  for tab in tabs { _ = sew_the_answer(tab) }
  for tab in tabs { expect served(tab) == "Served 2 of 365. Orders filled: 0." }
  for index, tab in tabs {
    tab.reload()
    call_number(tab, "{12 + index}")
    expect shown_route(tab) == write_route(walk_in(12 + index).solution)
  }
}

test "on a phone, the seven tabs and the field fit, even with every mark" {
  everyone = Chapter.all.map(it => "{it.name}") + ["walk_in_1"]
  tab = open_with_work(everyone, `{"is_passed":true,"is_delivered":true}`)
  tab.resize(390, 800)
  tab.click("Walk-ins")
  expect not tab.overflows_horizontally(css("html"))
  boxes = tab.bounding_boxes(css("[role=tab], #customer-number, .queue b"))
  expect boxes.size == 10 and boxes.all(box => 0.0 <= box.x <= 390.0 - box.width)
  marks = tab.bounding_boxes(css("[role=tab] svg"))
  expect marks.size == 12
  for index, icon in marks {
    own = boxes[index / 2]
    expect icon.width > 13.0 and own.x <= icon.x <= own.x + own.width - icon.width
  }
}
