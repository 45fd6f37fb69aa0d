import test_tabs { css, open_tab }
import ./page_helpers { mark_first_seam, sew_at_once, shown_route }

with test_tabs

test "the timetable is published, and each line shows what it says" {
  tab = open_tab("/")
  expect tab.texts(css(".timetable tbody tr > :first-child"))
    == ["0 s", "2 s", "4 s", "7 s", "13 s", "15 s"]
  newspaper = css(".scene [data-thing=newspaper]")
  expect (tab.attribute(newspaper, "transform") else "").ends_with(" 0.0,-126.0)")
  tab.click("Lowers it. Afi wheels up her bicycle.")
  expect (tab.attribute(newspaper, "transform") else "").ends_with(" 0.0,-36.0)")
  expect tab.texts(css(".timetable [aria-current]")) == ["Lowers it. Afi wheels up her bicycle."]
}

test "on a phone nothing sticks out, and a finger can mark a pin" {
  tab = open_tab("/")
  tab.resize(390, 800)
  tab.finger_down(css("#plan"), 156, 175)
  tab.finger_up()
  expect shown_route(tab) == "142.163.0"
  expect not tab.overflows_horizontally(css("html"))
  _ = sew_at_once(tab)
  expect not tab.overflows_horizontally(css("html"))
}

test "the tape shows when he moves, and when the needle sews and pauses" {
  tab = open_tab("/")
  mark_first_seam(tab)
  for _ in 0..3 { tab.click("Pause longer at stop 2") }
  tape = tab.bounding_box(css(".tape"))
  spans = ["moving", "sewing", "pausing"].map(
    kind => tab.bounding_boxes(css(".tape .{kind}"))
      .map(box => {
        start = (box.x - tape.x) / tape.width * 15.0
        "{start.to_fixed(0)}-{(start + box.width / tape.width * 15.0).to_fixed(0)}"
      })
      .join(" ")
  )
  expect spans == ["2-3 4-5 7-8 13-14", "0-2 5-8", "2-5"]
}

test "the sound stays off after a reload" {
  tab = open_tab("/")
  tab.click("Turn the sound off")
  tab.reload()
  expect tab.is_visible("Turn the sound on")
}

test "the page survives random use" {
  set_time_limit(120s)
  tab = open_tab("/")
  tab.set_frame_rate(4)
  mark_first_seam(tab)
  tab.run_random_steps(80)
}

test "a walk-in's page survives random use" {
  set_time_limit(120s)
  tab = open_tab("/?exercise=walk_in_41")
  tab.set_frame_rate(4)
  mark_first_seam(tab)
  tab.run_random_steps(60)
}
