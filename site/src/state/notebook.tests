import random
import test_tabs { css, open_tab }
import ../page_helpers { drawn_route, mark }

with test_tabs

type Deed = add | clear | undo | sew | reload

test "two tabs on one exercise keep to one route, whichever of them does what" {
  set_time_limit(120s)
  tabs = [open_tab("/"), open_tab("/")]
  var deeds = Deed.all[..] + Deed.all + [Deed.add, :add, :add, :undo]
  var dice = random.new(each(1, 2))
  dice.shuffle(edit deeds)

  // These are the route's versions since the other tab last changed it. Undo goes back no further.
  var versions: List<Text> = [""], author = 0
  for turn, deed in deeds {
    actor = dice.below(2)
    (tab, route) = (tabs[actor], versions[versions.size - 1])
    tab.type("Moment shown", "{turn + 1}")
    var next = copy route
    match deed {
      :add => {
        mark(tab, F64(turn * 30), F64(turn * turn - 300))
        next = "{route} {turn * 30},{turn * turn - 300}".trim()
      }
      :clear => if route != "" {
        tab.click("Clear")
        next = ""
      }
      :undo => {
        tab.press("ctrl+z")
        if actor == author and versions.size > 1 { _ = versions.pop() }
      }
      :sew => for _ in 0..2 { tab.press("t") }
      :reload => {
        tab.reload()
        if actor == author { versions = [route] }
      }
    }

    if next != route {
      if actor != author { (versions, author) = ([route], actor) }
      versions.push(next)
    }

    // A result stays up only until its route changes.
    latest = versions[versions.size - 1]
    for seen in tabs {
      if latest != route or seen.count(css(".report")) == 0 { expect drawn_route(seen) == latest }
    }
  }
}
