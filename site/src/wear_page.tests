// Wear, as the page shows it. Times are by the clock.
import test_tabs { BrowserTab, TestColor, css, open_tab, wait }
import ./looking {
  color_at, develop, headline, health_shown, is_brown, is_silver, ledger, load, meter,
  open_with_gpu, point_at,
}

with test_tabs

fn open_with(design: Str, rate: Str) -> BrowserTab {
  tab = open_tab("/")

  // With any fewer frames, the battery would fall behind the clock.
  tab.set_frame_rate(20)
  wait(200ms)
  load(tab, design)
  tab.type("Charging rate", rate)
  tab
}

test "a slab at its limit of metal takes a trickle" {
  set_time_limit(5m)
  tab = open_with("Solid slab", "80")
  wait(55s)
  var shown = List<Text>()
  for _ in 0..50 {
    wait(100ms)
    shown.push(meter(tab))
  }

  expect shown.count(text => text == "A trickle") > 25 and not shown.has("No current")
}

test "a drain that has all but run out is a trickle too" {
  set_time_limit(2m)
  tab = open_with("Solid slab", "5")
  wait(500ms)
  tab.click("Drain")
  wait(3s)
  expect meter(tab) == "A trickle"
  tab.click("Rest")
  wait(200ms)
  expect meter(tab) == "No current"
}

test "a drain after a rush costs Health, which Empty doesn't give back and New battery does" {
  set_time_limit(5m)
  tab = open_with("Mixed grains", "60")
  wait(8s)
  expect health_shown(tab) == "Health 100.0%"
    and tab.attribute(css(".lost"), "style") == "width: 0%;"
  tab.click("Drain")
  wait(200ms)
  expect headline(tab) == "Lithium is dying" and tab.has_text(css(".narrator p"), "snap off")
  wait(2800ms)
  expect headline(tab) == "Running a lamp"
  [graphite, metal, liquid, cathode, dead, total] = ledger(tab) else panic("six figures")
  expect metal == 0
    and 4_700_000 <= dead <= 4_810_930
    and tab.texts(css(".ledger dt"))[4] == "Dead lithium"
  expect graphite + liquid + cathode + dead == total == 1_500_000_000
  expect health_shown(tab) == "Health 99.3%"
    and tab.attribute(css(".lost"), "style") == "width: 0.7%;"

  tab.click("Empty")
  wait(200ms)
  expect ledger(tab)[..2] == [0, 0]
    and ledger(tab)[4] == dead
    and health_shown(tab) == "Health 99.3%"
  tab.click("New battery")
  wait(200ms)
  expect ledger(tab)[4] == 0 and health_shown(tab) == "Health 100.0%"
}

// The colors just off the slab's face.
fn along_the_face(tab: BrowserTab) -> List<TestColor> {
  develop(tab)
  List.filled_by(40, k => color_at(tab, 119.6, 20 + F32(k) * 0.4))
}

test "a drain leaves a brown crust where the whiskers were, until there's a new battery" {
  set_time_limit(5m)
  tab = open_with_gpu()
  expect tab.texts(css(".legend > span"))[1..] == ["Whiskers of metal", "Crust of dead lithium"]
  load(tab, "Solid slab")
  tab.click("Rush")
  wait(5s)
  rushed = along_the_face(tab)
  expect rushed.count(is_silver) >= 5 and rushed.count(is_brown) < 10

  tab.click("Drain")
  wait(1s)
  tab.click("Empty")
  drained = along_the_face(tab)
  expect drained.count(is_brown) > 35 and not drained.any(is_silver)
  tab.click("New battery")
  expect not along_the_face(tab).any(is_brown)
}

test "the label for a cell with both metal and crust fits a narrow window" {
  set_time_limit(2m)
  tab = open_with("Solid slab", "80")
  tab.resize(360, 700)
  for (rate, time) in [("80", 2s), ("-40", 500ms), ("80", 2s)] {
    tab.type("Charging rate", rate)
    wait(time)
  }

  tab.scroll_by(css("html"), 0, -2000)
  point_at(tab, 118.5, 20)
  wait(140ms)
  expect tab.has_text(css(".cursor"), "% full, plated, with dead lithium")
  box = tab.bounding_box(css(".cursor p"))
  expect 0 <= box.x and box.x + box.width <= 360 and not tab.overflows_horizontally(css("html"))
}
