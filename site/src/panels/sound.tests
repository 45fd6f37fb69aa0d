import test_tabs { BrowserTab, open_tab, wait }
import ../page_helpers { open_with_route }

type Ear {}

Ear is Speaker {
  fn strike(self, _frequency: F64, _seconds: F64) {}
}

with test_tabs, Speaker = Ear {}

fn watch_to_the_end(tab: BrowserTab) {
  tab.click("Press the treadle")
  wait(12s)
  tab.click("Unpick")
}

test "no note is played with the sound off, and the machine clacks and rings with it on" {
  set_time_limit(120s)
  tab = open_with_route("clerk", "69.8.0_162.32.0_142.163.0")
  tab.set_frame_rate(5)
  tab.click("Turn the sound off")
  watch_to_the_end(tab)
  expect Speaker.strike.calls.is_empty()

  tab.click("Turn the sound on")
  watch_to_the_end(tab)
  heard = Speaker.strike.calls.map(call => call.args.frequency)
  expect [230.0, 310.0, 1320.0].all(note => heard.has(note))
}

test "a link plays in silence until something is pressed, and the switch silences it at once" {
  tab = open_tab("/?exercise=clerk&route=69.8.0_162.32.0_142.163.0")
  tab.set_frame_rate(5)
  wait(1500ms)
  expect Speaker.strike.calls.is_empty()
  tab.click("A hint")
  wait(500ms)
  tab.click("Turn the sound off")
  heard = Speaker.strike.calls.size
  wait(1s)
  expect heard > 0 and Speaker.strike.calls.size == heard
}
