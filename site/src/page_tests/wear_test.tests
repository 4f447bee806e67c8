// The wear test's panel and its chart.
import test_tabs { BrowserTab, css, wait }
import ./helpers { health_shown, load, open_page }

with test_tabs

fn wear_lines(tab: BrowserTab) -> Int { tab.count(css(".wear polyline")) }

test "a wear test plots each cycle and is labeled when it ends, and one that's called off goes" {
  set_time_limit(10m)
  tab = open_page()
  load(tab, "Mixed grains")
  tab.type("Charging rate", "60")
  expect wear_lines(tab) == 0 and tab.count(css(".wear li")) == 0
  tab.click("Start the wear test")
  wait(1s)
  expect tab.is_visible("Cycle 1 of 5")
    and tab.attribute(css(".wear polyline"), "points") == "0,0.0"
  wait(24s)
  expect tab.is_visible("Cycle 2 of 5") and tab.is_visible("4.0C flowing out")

  // The chart runs from 100% down to 95%, so each tenth of a point is two units.
  wait(41s)
  expect tab.attribute(css(".wear polyline"), "points")
    == "0,0.0 60,16.0 120,34.0 180,50.0 240,68.0 300,84.0"
  expect tab.texts(css(".wear .level")) == ["100%", "95%"] and tab.count(css(".cycle")) == 0
  labels: List<Text> = ["Mixed grains, 6.0C", "435 million, Health 95.8%"]
  expect tab.texts(css(".wear li > *")) == labels
  expect tab.is_visible("Resting")
    and tab.is_visible("Best 0")
    and health_shown(tab) == "Health 95.8%"

  tab.click("Start the wear test")
  wait(19500ms)
  expect wear_lines(tab) == 2
  tab.click("Rest")
  wait(1s)
  expect wear_lines(tab) == 1 and tab.count(css(".cycle")) == 0
  expect tab.texts(css(".wear li > *")) == labels and health_shown(tab) == "Health 99.2%"
}

test "a second wear test runs at the first one's rate, and only the cold one is labeled cold" {
  set_time_limit(10m)
  tab = open_page()
  tab.type("Charging rate", "40")
  tab.click("Start the wear test")
  wait(66s)
  tab.click("A cold day")
  tab.click("Start the wear test")
  wait(66s)
  expect wear_lines(tab) == 2 and tab.is_checked("A cold day")
  expect tab.texts(css(".wear li > *")) == [
    "Mixed grains, 4.0C",
    "403 million, Health 98.4%",
    "Mixed grains, 4.0C, cold",
    "396 million, Health 88.6%",
  ]
}

test "a flip calls a wear test off, and its line goes" {
  set_time_limit(2m)
  tab = open_page()
  tab.click("Rush")
  tab.click("Start the wear test")
  wait(4500ms)
  expect wear_lines(tab) == 1
  tab.click("A cold day")
  wait(200ms)
  expect wear_lines(tab) == 0 and tab.count(css(".cycle")) == 0
  expect tab.value("Charging rate") == "60"
}
