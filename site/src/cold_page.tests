// A cold day, as the page shows it. Times are by the clock.
import test_tabs { BrowserTab, css, open_tab, wait }
import ./looking { headline, ledger, load }

with test_tabs

fn open_page() -> BrowserTab {
  tab = open_tab("/")

  // With any fewer frames, the battery would fall behind the clock.
  tab.set_frame_rate(20)
  wait(200ms)
  tab
}

test "a cold rush blames the cold, until the switch is flipped off" {
  set_time_limit(2m)
  tab = open_page()
  tab.click("A cold day")
  tab.click("Rush")
  tab.click("New battery")
  wait(8s)
  expect headline(tab) == "The cold is plating metal" and tab.count(css(".narrator.alarm")) == 1
  metal = ledger(tab)[1]
  expect 61_000_000 < metal < 64_000_000

  tab.click("A cold day")
  wait(200ms)
  expect not tab.is_checked("A cold day") and not tab.has_text(css(".narrator"), "cold")
  expect tab.value("Charging rate") == "60" and ledger(tab)[1] >= metal
}

test "the switch starts off, and outlasts the demo, Empty, New battery and a change of electrode" {
  set_time_limit(2m)
  tab = open_page()
  wait(1300ms)
  expect not tab.is_checked("A cold day")
  tab.click("A cold day")
  expect tab.is_checked("A cold day")
  wait(200ms)
  expect tab.is_checked("Let the demo drive")

  for button in ["Empty", "New battery"] {
    tab.click(button)
    wait(200ms)
  }

  load(tab, "Fine powder")
  wait(200ms)
  expect tab.is_checked("A cold day") and tab.is_checked("Let the demo drive")
}

test "a second wear test runs at the first one's rate, and only the cold one is labeled cold" {
  set_time_limit(10m)
  tab = open_page()
  tab.type("Charging rate", "40")
  tab.click("Start the wear test")
  wait(66s)
  tab.click("A cold day")
  tab.click("Start the wear test")
  wait(66s)
  expect tab.count(css(".wear polyline")) == 2 and tab.is_checked("A cold day")
  expect tab.texts(css(".wear li > *")) == [
    "Mixed grains, 4.0C",
    "403 million, Health 98.4%",
    "Mixed grains, 4.0C, cold",
    "396 million, Health 88.6%",
  ]
}

test "a flip calls a wear test off, and its line goes" {
  set_time_limit(2m)
  tab = open_page()
  tab.click("Rush")
  tab.click("Start the wear test")
  wait(4500ms)
  expect tab.count(css(".wear polyline")) == 1
  tab.click("A cold day")
  wait(200ms)
  expect tab.count(css(".wear polyline")) == 0 and tab.count(css(".cycle")) == 0
  expect tab.value("Charging rate") == "60"
}

test "with the longest cold label and the cold's caption, the page fits a laptop and a phone" {
  set_time_limit(10m)
  tab = open_page()
  tab.resize(1280, 800)
  caption_height = tab.bounding_box(css(".narrator")).height
  load(tab, "Laser-cut comb")
  tab.click("A cold day")
  tab.click("Start the wear test")
  wait(66s)
  tab.click("Rush")
  tab.click("Empty")
  wait(3s)
  expect headline(tab) == "The cold is plating metal"
  expect tab.bounding_box(css(".narrator")).height == caption_height
  expect tab.texts(css(".wear li b")) == ["Laser-cut comb, 6.0C, cold"]
  for part in [".bench", "aside", ".cold"] {
    box = tab.bounding_box(css(part))
    expect 0 <= box.y and box.y + box.height <= 800 and 0 <= box.x and box.x + box.width <= 1280
  }

  expect not tab.overflows_horizontally(css(".wear ul"))
  tab.resize(360, 700)
  expect not tab.overflows_horizontally(css("html"))
  expect not tab.overflows_horizontally(css(".wear ul"))
}
