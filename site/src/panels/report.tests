import test_tabs { BrowserTab, css, open_tab, wait }
import ../book/contents { Chapter }
import ../page_helpers {
  are_on_screen, call_number, heading, mark, mark_first_seam, open_with_route, open_with_work,
  pale_things, served, sew_at_once, sew_the_answer, shown_route,
}
import ../rules/notation { write_route }

with test_tabs

test "the obvious route acquires a bicycle, and a pause at the knee mends it" {
  set_time_limit(120s)
  tab = open_tab("/")
  tab.set_frame_rate(5)
  mark_first_seam(tab)
  tab.click("Press the treadle")
  wait(12s)
  expect tab.texts(css(".caption")) == ["Fig. 2. The customer has acquired a bicycle."]
  expect tab.texts(css(".legend")) == ["a, the bicycle."]
  expect tab.texts(css(".faults span")) == ["A stitch joined the right leg to the bicycle."]
  expect tab.is_visible("To be unpicked") and tab.attribute(css(".stretched-thread"), "d") != ""

  tab.click("See 3.0 s")
  expect tab.value("Moment shown") == "15" and tab.count(css(".blunder")) > 0
  for _ in 0..6 { tab.click("Pause longer at stop 2") }
  expect tab.count(css(".blunder")) == 0
  expect sew_at_once(tab) == "Fig. 2. The customer has acquired trousers."
  expect tab.attribute(css(".stretched-thread"), "d") == ""
  expect tab.is_visible("Clean work") and tab.count(css(".pin")) == 0
}

test "the report counts the pins of a seam that he didn't stay for" {
  tab = open_tab("/")
  mark_first_seam(tab)
  for _ in 0..13 { tab.click("Pause longer at stop 2") }
  expect sew_at_once(tab) == "Fig. 2. The customer is ventilated."
  expect tab.texts(css(".tally")) == ["The seams were closed at 5 of 10 pins."]
  expect tab.is_visible("Mr Agbeko left before the needle had finished.")
}

test "a route across his face makes no stitches" {
  tab = open_tab("/")
  mark(tab, -18, -216)
  mark(tab, 18, -216)
  _ = sew_at_once(tab)
  expect tab.count(css(".stitch")) == 0
  expect tab.texts(css(".faults span"))
    == ["The tailor left out 5 stitches, so as not to hurt anyone."]
}

test "a stitch through a folded leg is reported, and marked on the plan" {
  tab = open_tab("/?exercise=traveller&route=0.20.1")
  tab.click("Skip to the end")
  expect tab.texts(css(".faults span")) == ["A stitch caught a leg where it was folded double."]
  tab.click("See 1.0 s")
  expect tab.attribute(css(".blunder"), "transform") == "translate(0.0,20.0)"
}

test "the table and the report both say so if he leaves during the last pause" {
  tab = open_tab("/?exercise=clerk&route=100.48.15")
  tab.click("Skip to the end")
  expect tab.is_visible("Mr Agbeko left before the needle had finished.")
  tab.press("t")
  expect tab.texts(css(".arrival")) == ["0.0 s, waits too long"]
}

test "a stitch through four things and a fold has one line" {
  tab = open_tab("/?exercise=traveller&route=-36.-7.0_-6.95.0_-81.-88.0")
  tab.click("Skip to the end")
  expect tab.texts(css(".faults button")) == ["See 0.0 s", "See 5.2 s", "See 6.0 s"]
  expect tab.texts(css(".faults span")) == [
    "A stitch joined the right leg, the left leg, the top of the trousers and the chair, and caught a leg where it was folded double.",
    "A stitch joined the shirt to the top of the trousers.",
    "The tailor left out 2 stitches, so as not to hurt anyone.",
  ]
}

const last_figure_and_verdict = [".plate", ".caption", ".legend", ".stamp"].map(it => css(it))

// The special orders have the longest captions.
test "on a phone, the last figure, its caption and the verdict are on screen together" {
  set_time_limit(120s)
  chapter = each(Chapter.all)
  tab = open_with_route(chapter.name, write_route(chapter.exercise.special_solution))
  tab.resize(390, 800)
  _ = sew_at_once(tab)
  expect tab.texts(css(".stamp")) == ["As ordered"]
  expect are_on_screen(tab, last_figure_and_verdict, 800)
  if chapter == :traveller { expect pale_things(tab) == ["chair"] }
}

test "the result comes on screen as he leaves, though the page was scrolled past the figure" {
  set_time_limit(120s)
  tab = open_with_route("clerk", "69.8.0_162.32.0_142.163.0")
  tab.resize(390, 800)
  tab.set_frame_rate(4)
  tab.click("Press the treadle")
  tab.click("A hint")
  expect tab.bounding_box(css(".plate")).y < 0.0
  wait(12s)
  expect are_on_screen(tab, last_figure_and_verdict, 800)
}

test "on a phone, a walk-in's last figure, its caption and the verdict are on screen together" {
  tab = open_tab("/?exercise=walk_in_41")
  tab.resize(390, 800)
  _ = sew_the_answer(tab)
  expect tab.texts(css(".stamp")) == ["Clean work"] and not tab.overflows_horizontally(css("html"))
  expect are_on_screen(tab, last_figure_and_verdict, 800)
}

test "the next customer is the next who isn't passed, going round" {
  set_time_limit(120s)
  tab = open_tab("/?exercise=walk_in_1")
  for number in ["2", "3", "1"] {
    call_number(tab, number)
    _ = sew_the_answer(tab)
  }

  tab.click("Next customer")
  expect heading(tab) == "Walk-in 4." and tab.value("Customer number") == "4"
  call_number(tab, "365")
  expect sew_the_answer(tab).starts_with("Fig. 742. ")
  tab.click("Next customer")
  expect heading(tab) == "Walk-in 4."
  tab.click("Exercise 2")
  tab.reload()
  tab.click("Walk-ins")
  expect heading(tab) == "Walk-in 4." and served(tab) == "Served 4 of 365. Orders filled: 0."
}

test "passing the last walk-in earns congratulations, in place of a next customer" {
  set_time_limit(120s)
  tab = open_with_work(List.filled_by(364, index => "walk_in_{index + 2}"), `{"is_passed":true}`)
  tab.click("Walk-ins")
  mark(tab, 0, 200)
  _ = sew_at_once(tab)
  expect tab.count(css(".congratulation, .next")) == 0
  _ = sew_the_answer(tab)
  expect tab.count(css(".congratulation")) == 1 and tab.count(css(".next, .diploma")) == 0
  expect served(tab) == "Served 365 of 365. Orders filled: 0."
}

test "work from before the queue still earns the diploma, which walk-ins don't show" {
  set_time_limit(120s)
  tab = open_with_work(
    ["clerk", "goalkeeper", "egg_merchant", "traveller", "trombonist", "bridegroom"],
    `{"route":"69.8.0_162.32.6","is_passed":true,"is_delivered":false}`,
  )
  for number in 1..=6 {
    tab.click(css("[role=tab]:nth-child({number})"))
    expect shown_route(tab) == "69.8.0_162.32.6"
    expect tab.has_text(css("[role=tab][aria-selected=true]"), "passed")
  }

  _ = sew_the_answer(tab)
  expect tab.count(css(".diploma")) == 1
  tab.click("Next customer")
  expect heading(tab) == "Walk-in 1." and served(tab) == "Served 0 of 365. Orders filled: 0."
  _ = sew_the_answer(tab)
  expect tab.is_visible("Clean work") and tab.count(css(".diploma")) == 0
}

test "the remarks on a football and a bouquet suit any customer" {
  (link, caption, remark) = each(
    (
      "walk_in_11&route=163.166.0_120.159.0_-103.163.0_-142.163.0_-162.32.0",
      "Fig. 34. The customer has acquired a football.",
      "He is expected to score on the way home.",
    ),
    (
      "walk_in_1&route=-149.8.0_-93.-6.0_-86.23.0_-142.37.0_-162.32.0_-142.163.0",
      "Fig. 14. The customer has acquired a bouquet.",
      "Whoever catches it will get him as well.",
    ),
  )
  tab = open_tab("/?exercise={link}")
  tab.click("Skip to the end")
  expect tab.texts(css(".caption")) == [caption] and tab.texts(css(".report .remark")) == [remark]
}

const heading_and_brief = [css(".brief h2"), css(".brief p")]

test "the next customer's heading, brief and figure come on screen" {
  set_time_limit(120s)
  (id, width, height, title, brief_ends) = each(
    ("walk_in_240", 390, 800, "Walk-in 241. Mr Tettey", "The left thigh is tight."),
    ("trombonist", 390, 800, "Exercise 6. ", "The thigh on the right is tight."),
    ("walk_in_240", 1366, 650, "Walk-in 241. Mr Tettey", "The left thigh is tight."),
  )
  tab = open_tab("/?exercise={id}")
  tab.resize(width, height)
  _ = sew_the_answer(tab)
  tab.tap("Next customer")
  expect tab.has_text(css("h2"), title) and tab.has_text(css(".brief p"), brief_ends)
  expect are_on_screen(tab, heading_and_brief[..] + [css("#figure")], height)
}

test "at any size, and however far the page was scrolled, the next customer can be read" {
  set_time_limit(120s)
  (width, height) = each((390, 800), (320, 220), (667, 375), (844, 390), (1000, 300), (1366, 650))
  tab = open_tab("/")
  tab.resize(width, height)
  tab.set_frame_rate(4)

  // This goes from an exercise to the next, from the last to the queue, and along the queue.
  tab.click("Exercise 5")
  for next in ["Exercise 6.", "Walk-in 1.", "Walk-in 2."] {
    _ = sew_the_answer(tab)
    tab.focus("Next customer")
    tab.hover("A hint")
    tab.press("enter")
    expect heading(tab) == next and are_on_screen(tab, heading_and_brief, height)
    if height >= 650 { expect are_on_screen(tab, [css("#figure")], height) }
  }
}
