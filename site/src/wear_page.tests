// Wear, as the page shows it. Times are by the clock.
import test_tabs { BrowserTab, TestColor, css, wait }
import ./looking {
  color_at, develop, drag_along, headline, health_shown, is_brown, is_silver, ledger, load, meter,
  open_page, open_with_gpu, point_at, run_at,
}

with test_tabs

test "a slab at its limit of metal takes a trickle" {
  set_time_limit(5m)
  tab = open_page()
  load(tab, "Solid slab")
  run_at(tab, 80, 55s)
  var shown = List<Text>()
  for _ in 0..50 {
    wait(100ms)
    shown.push(meter(tab))
  }

  expect shown.count(text => text == "A trickle") > 25 and not shown.has("No current")
}

test "a drain that has all but run out is a trickle too" {
  set_time_limit(2m)
  tab = open_page()
  load(tab, "Solid slab")
  run_at(tab, 5, 500ms)
  tab.click("Drain")
  wait(3s)
  expect meter(tab) == "A trickle"
  tab.click("Rest")
  wait(200ms)
  expect meter(tab) == "No current"
}

test "a drain after a rush costs Health, which Empty doesn't give back and New battery does" {
  set_time_limit(5m)
  tab = open_page()
  load(tab, "Mixed grains")
  run_at(tab, 60, 8s)
  expect health_shown(tab) == "Health 100.0%"
    and tab.attribute(css(".lost"), "style") == "width: 0%;"
  tab.click("Drain")
  wait(200ms)
  expect headline(tab) == "Lithium is dying" and tab.has_text(css(".narrator p"), "snap off")
  wait(2800ms)
  expect headline(tab) == "Running a lamp"
  drained = ledger(tab)
  expect drained.metal == 0 and 4_700_000 <= drained.dead <= 4_810_930
  expect drained.graphite + drained.liquid + drained.cathode + drained.dead == 1_500_000_000
  expect drained.total == 1_500_000_000
  expect health_shown(tab) == "Health 99.3%"
    and tab.attribute(css(".lost"), "style") == "width: 0.7%;"

  tab.click("Empty")
  wait(200ms)
  emptied = ledger(tab)
  expect (emptied.graphite, emptied.metal, emptied.dead) == (0, 0, drained.dead)
  expect health_shown(tab) == "Health 99.3%"
  tab.click("New battery")
  wait(200ms)
  expect ledger(tab).dead == 0 and health_shown(tab) == "Health 100.0%"
}

// The colors just off the slab's face.
fn along_the_face(tab: BrowserTab) -> List<TestColor> {
  develop(tab)
  List.filled_by(40, k => color_at(tab, 119.6, 20 + F32(k) * 0.4))
}

test "a drain leaves a brown crust where the whiskers were, until there's a new battery" {
  set_time_limit(5m)
  tab = open_with_gpu()
  expect tab.texts(css(".legend > span"))[1..] == ["Whiskers of metal", "Crust of dead lithium"]
  load(tab, "Solid slab")
  tab.click("Rush")
  wait(5s)
  rushed = along_the_face(tab)
  expect rushed.count(is_silver) >= 5 and rushed.count(is_brown) < 10

  tab.click("Drain")
  wait(1s)
  tab.click("Empty")
  drained = along_the_face(tab)
  expect drained.count(is_brown) > 35 and not drained.any(is_silver)
  tab.click("New battery")
  expect not along_the_face(tab).any(is_brown)
}

test "the label for a cell with both metal and crust fits a narrow window" {
  set_time_limit(2m)
  tab = open_page()
  load(tab, "Solid slab")
  tab.type("Charging rate", "80")
  tab.resize(360, 700)
  run_at(tab, 80, 2s)
  run_at(tab, -40, 500ms)
  run_at(tab, 80, 2s)
  tab.scroll_by(css("html"), 0, -2000)
  point_at(tab, 118.5, 20)
  wait(140ms)
  expect tab.has_text(css(".cursor"), "% full, plated, with dead lithium")
  box = tab.bounding_box(css(".cursor p"))
  expect 0 <= box.x and box.x + box.width <= 360 and not tab.overflows_horizontally(css("html"))
}

// ## The wear test

fn wear_lines(tab: BrowserTab) -> Int { tab.count(css(".wear polyline")) }

test "a wear test plots each cycle and is labeled when it ends, and one that's called off goes" {
  set_time_limit(10m)
  tab = open_page()
  load(tab, "Mixed grains")
  tab.type("Charging rate", "60")
  expect wear_lines(tab) == 0 and tab.count(css(".wear li")) == 0
  tab.click("Start the wear test")
  wait(1s)
  expect tab.is_visible("Cycle 1 of 5")
    and tab.attribute(css(".wear polyline"), "points") == "0,0.0"
  wait(24s)
  expect tab.is_visible("Cycle 2 of 5") and tab.is_visible("4.0C flowing out")

  // The chart runs from 100% down to 95%, so each tenth of a point is two units.
  wait(41s)
  expect tab.attribute(css(".wear polyline"), "points")
    == "0,0.0 60,16.0 120,34.0 180,50.0 240,68.0 300,84.0"
  expect tab.texts(css(".wear .level")) == ["100%", "95%"] and tab.count(css(".cycle")) == 0
  labels: List<Text> = ["Mixed grains, 6.0C", "435 million, Health 95.8%"]
  expect tab.texts(css(".wear li > *")) == labels
  expect tab.is_visible("Resting")
    and tab.is_visible("Best 0")
    and health_shown(tab) == "Health 95.8%"

  tab.click("Start the wear test")
  wait(19500ms)
  expect wear_lines(tab) == 2
  tab.click("Rest")
  wait(1s)
  expect wear_lines(tab) == 1 and tab.count(css(".cycle")) == 0
  expect tab.texts(css(".wear li > *")) == labels and health_shown(tab) == "Health 99.2%"
}

test "a drawing's line is labeled as your own, and the page fits a laptop and a phone" {
  set_time_limit(10m)
  tab = open_page()
  load(tab, "Solid slab")
  tab.type("Charging rate", "45")
  tab.resize(1280, 800)
  tab.click("Channel")
  drag_along(tab, 20, 60, 124)
  tab.click("Start the wear test")
  wait(66s)
  expect tab.texts(css(".wear li b")) == ["Your own, 4.5C"]

  tab.click("Start the wear test")
  wait(200ms)
  for part in ["canvas", ".says", ".inside", ".health", ".dial", ".narrator", ".wear"] {
    box = tab.bounding_box(css(part))
    expect 0 <= box.y and box.y + box.height <= 800 and 0 <= box.x and box.x + box.width <= 1280
  }

  tab.resize(360, 700)
  expect wear_lines(tab) == 2 and not tab.overflows_horizontally(css("html"))
}

test "the page says when the battery is full, and only blames dead lithium if there's some" {
  set_time_limit(10m)
  tab = open_page()
  load(tab, "Boulders")
  run_at(tab, 80, 115s)
  expect headline(tab) == "The battery is full" and meter(tab) == "No current"
  expect not tab.has_text(css(".narrator"), "Dead lithium")

  tab.click("Drain")
  wait(100ms)
  tab.click("Rush")
  wait(8s)
  expect headline(tab) == "The battery is full too soon" and meter(tab) == "No current"
  expect tab.has_text(css(".narrator"), "Dead lithium")
}
