// Wear, as the page shows it. Times are by the clock.
import test_tabs { BrowserTab, open_tab, wait }
import ./looking { load, meter }

with test_tabs

fn open_with(design: Str, rate: Str) -> BrowserTab {
  tab = open_tab("/")
  tab.set_frame_rate(15)
  load(tab, design)
  tab.type("Charging rate", rate)
  tab
}

test "a slab at its limit of metal takes a trickle" {
  set_time_limit(5m)
  tab = open_with("Solid slab", "80")
  wait(55s)
  var shown = List<Text>()
  for _ in 0..50 {
    wait(100ms)
    shown.push(meter(tab))
  }

  expect shown.count(text => text == "A trickle") > 25 and not shown.has("No current")
}

test "a drain that has all but run out is a trickle too" {
  set_time_limit(2m)
  tab = open_with("Solid slab", "5")
  wait(500ms)
  tab.click("Drain")
  wait(3s)
  expect meter(tab) == "A trickle"
  tab.click("Rest")
  wait(200ms)
  expect meter(tab) == "No current"
}
