import random
import test_tabs { css, open_blank_tab, open_tab }
import ../page_helpers { heading, mark, point_to, shown_route }

with test_tabs

type Deed = add | clear | undo | sew | reload

test "two tabs on one exercise keep to one route, whichever of them does what" {
  set_time_limit(120s)
  tabs = [open_tab("/"), open_tab("/")]
  var deeds = Deed.all[..] + Deed.all + [Deed.add, :add, :add, :undo]
  var dice = random.new(each(1, 2))
  dice.shuffle(edit deeds)

  // These are the route's versions since the other tab last changed it. Undo goes back no further.
  var versions: List<Text> = [""], author = 0
  for turn, deed in deeds {
    actor = dice.below(2)
    (tab, route) = (tabs[actor], versions[versions.size - 1])
    tab.type("Moment shown", "{turn + 1}")
    var next = copy route
    match deed {
      :add => {
        mark(tab, F64(turn * 30), F64(turn * turn - 300))
        added = "{turn * 30}.{turn * turn - 300}.0"
        next = if route == "" { added } else { "{route}_{added}" }
      }
      :clear => if route != "" {
        tab.click("Clear")
        next = ""
      }
      :undo => {
        tab.press("ctrl+z")
        if actor == author and versions.size > 1 { _ = versions.pop() }
      }
      :sew => for _ in 0..2 { tab.press("t") }
      :reload => {
        tab.reload()
        if actor == author { versions = [route] }
      }
    }

    if next != route {
      if actor != author { (versions, author) = ([route], actor) }
      versions.push(next)
    }

    // A result stays up only until its route changes.
    latest = versions[versions.size - 1]
    for seen in tabs {
      if latest != route or seen.count(css(".report")) == 0 { expect shown_route(seen) == latest }
    }
  }
}

test "a change in another tab calls off a drag, which began from the old route" {
  (first, second) = (open_tab("/"), open_tab("/"))
  point_to(first, 0, 100)
  first.pointer_down()
  second.press_in(css("#plan"), "enter")
  first.pointer_up()
  expect shown_route(first) == "69.8.0" and shown_route(second) == "69.8.0"
}

test "the machine stops if another tab clears its route, but not for work on another exercise" {
  (first, second) = (open_tab("/"), open_tab("/"))
  mark(first, 0, 100)
  first.click("Press the treadle")
  second.click("Exercise 2")
  mark(second, 0, 100)
  expect first.is_visible("Skip to the end")
  second.click("Exercise 1")
  second.click("Clear")
  expect first.is_disabled("Press the treadle")
}

test "a friend's route stays up while one's own changes in another tab" {
  (own, linked) = (open_tab("/"), open_tab("/?exercise=clerk&route=69.8.0"))
  mark(own, 0, 100)
  linked.click("Skip to the end")
  linked.press("t")
  expect shown_route(linked) == "69.8.0"
  linked.click("Undo")
  expect shown_route(linked) == "0.100.0" and shown_route(own) == "0.100.0"
}

test "a tab that was frozen catches up when it's shown" {
  tab = open_tab("/")
  tab.hide()
  tab.store(:local, "trousers.work", `{"clerk":{"route":"0.100.0"}}`, is_heard: false)
  tab.show()
  expect shown_route(tab) == "0.100.0"
}

test "a route that can't be saved lasts for the visit" {
  tab = open_tab("/")
  tab.set_storage_full(true)
  mark(tab, 0, 100)
  tab.hide()
  tab.show()
  for label in ["Exercise 2", "Exercise 1"] { tab.click(label) }
  expect shown_route(tab) == "0.100.0"
}

test "what can't be read in the notebook is passed over, and the marks are kept" {
  tab = open_blank_tab()
  tab.store(:local, "trousers.work", `{"clerk":{"route":"goat","is_passed":true}}`)
  tab.store(:local, "trousers.bookmark", `"nobody"`)
  tab.store(:local, "trousers.walk_in", "999")
  tab.visit("/")
  expect heading(tab) == "Exercise 1." and shown_route(tab) == ""
  expect tab.has_text(css("[role=tab][aria-selected=true]"), "passed")
  tab.click("Walk-ins")
  expect heading(tab) == "Walk-in 1."
}
