// Wear, as the page shows it. Times are by the clock.
import test_tabs { BrowserTab, css, open_tab, wait }
import ./looking { headline, health_shown, ledger, load, meter }

with test_tabs

fn open_with(design: Str, rate: Str) -> BrowserTab {
  tab = open_tab("/")

  // With any fewer frames, the battery would fall behind the clock.
  tab.set_frame_rate(20)
  wait(200ms)
  load(tab, design)
  tab.type("Charging rate", rate)
  tab
}

test "a slab at its limit of metal takes a trickle" {
  set_time_limit(5m)
  tab = open_with("Solid slab", "80")
  wait(55s)
  var shown = List<Text>()
  for _ in 0..50 {
    wait(100ms)
    shown.push(meter(tab))
  }

  expect shown.count(text => text == "A trickle") > 25 and not shown.has("No current")
}

test "a drain that has all but run out is a trickle too" {
  set_time_limit(2m)
  tab = open_with("Solid slab", "5")
  wait(500ms)
  tab.click("Drain")
  wait(3s)
  expect meter(tab) == "A trickle"
  tab.click("Rest")
  wait(200ms)
  expect meter(tab) == "No current"
}

test "a drain after a rush costs Health, which Empty doesn't give back and New battery does" {
  set_time_limit(5m)
  tab = open_with("Mixed grains", "60")
  wait(8s)
  expect health_shown(tab) == "Health 100.0%"
    and tab.attribute(css(".lost"), "style") == "width: 0%;"
  tab.click("Drain")
  wait(200ms)
  expect headline(tab) == "Lithium is dying" and tab.has_text(css(".narrator p"), "snap off")
  wait(2800ms)
  expect headline(tab) == "Running a lamp"
  [graphite, metal, liquid, cathode, dead, total] = ledger(tab) else panic("six figures")
  expect metal == 0
    and 4_700_000 <= dead <= 4_810_930
    and tab.texts(css(".ledger dt"))[4] == "Dead lithium"
  expect graphite + liquid + cathode + dead == total == 1_500_000_000
  expect health_shown(tab) == "Health 99.3%"
    and tab.attribute(css(".lost"), "style") == "width: 0.7%;"

  tab.click("Empty")
  wait(200ms)
  expect ledger(tab)[..2] == [0, 0]
    and ledger(tab)[4] == dead
    and health_shown(tab) == "Health 99.3%"
  tab.click("New battery")
  wait(200ms)
  expect ledger(tab)[4] == 0 and health_shown(tab) == "Health 100.0%"
}
