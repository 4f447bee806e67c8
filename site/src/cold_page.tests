// A cold day, as the page shows it. Times are by the clock.
import test_tabs { BrowserTab, TestColor, css, wait }
import ./looking {
  color_at, colors_along, develop, headline, is_blue, is_gold, is_gray, is_red, ledger, load,
  open_page, open_with_gpu,
}

with test_tabs

test "a cold rush blames the cold, until the switch is flipped off" {
  set_time_limit(2m)
  tab = open_page()
  tab.click("A cold day")
  tab.click("Rush")
  tab.click("New battery")
  wait(8s)
  expect headline(tab) == "The cold is plating metal" and tab.count(css(".narrator.alarm")) == 1
  metal = ledger(tab).metal
  expect 61_000_000 < metal < 64_000_000

  tab.click("A cold day")
  wait(200ms)
  expect not tab.is_checked("A cold day") and not tab.has_text(css(".narrator"), "cold")
  expect tab.value("Charging rate") == "60" and ledger(tab).metal >= metal
}

test "the switch starts off, and outlasts the demo, Empty, New battery and a change of electrode" {
  set_time_limit(2m)
  tab = open_page()
  wait(1300ms)
  expect not tab.is_checked("A cold day")
  tab.click("A cold day")
  expect tab.is_checked("A cold day")
  wait(200ms)
  expect tab.is_checked("Let the demo drive")

  for button in ["Empty", "New battery"] {
    tab.click(button)
    wait(200ms)
  }

  load(tab, "Fine powder")
  wait(200ms)
  expect tab.is_checked("A cold day") and tab.is_checked("Let the demo drive")
}

test "a second wear test runs at the first one's rate, and only the cold one is labeled cold" {
  set_time_limit(10m)
  tab = open_page()
  tab.type("Charging rate", "40")
  tab.click("Start the wear test")
  wait(66s)
  tab.click("A cold day")
  tab.click("Start the wear test")
  wait(66s)
  expect tab.count(css(".wear polyline")) == 2 and tab.is_checked("A cold day")
  expect tab.texts(css(".wear li > *")) == [
    "Mixed grains, 4.0C",
    "403 million, Health 98.4%",
    "Mixed grains, 4.0C, cold",
    "396 million, Health 88.6%",
  ]
}

test "a flip calls a wear test off, and its line goes" {
  set_time_limit(2m)
  tab = open_page()
  tab.click("Rush")
  tab.click("Start the wear test")
  wait(4500ms)
  expect tab.count(css(".wear polyline")) == 1
  tab.click("A cold day")
  wait(200ms)
  expect tab.count(css(".wear polyline")) == 0 and tab.count(css(".cycle")) == 0
  expect tab.value("Charging rate") == "60"
}

test "with the longest cold label and the cold's caption, the page fits a laptop and a phone" {
  set_time_limit(10m)
  tab = open_page()
  tab.resize(1280, 800)
  caption_height = tab.bounding_box(css(".narrator")).height
  load(tab, "Laser-cut comb")
  tab.click("A cold day")
  tab.click("Start the wear test")
  wait(66s)
  tab.click("Rush")
  tab.click("Empty")
  wait(3s)
  expect headline(tab) == "The cold is plating metal"
  expect tab.bounding_box(css(".narrator")).height == caption_height
  expect tab.texts(css(".wear li b")) == ["Laser-cut comb, 6.0C, cold"]
  for part in [".bench", "aside", ".cold"] {
    box = tab.bounding_box(css(part))
    expect 0 <= box.y and box.y + box.height <= 800 and 0 <= box.x and box.x + box.width <= 1280
  }

  expect not tab.overflows_horizontally(css(".wear ul"))
  tab.resize(360, 700)
  expect not tab.overflows_horizontally(css("html"))
  expect not tab.overflows_horizontally(css(".wear ul"))
}

// ## The frost

// The colors just outside the battery's top, bottom, left and right, where it's otherwise dark.
fn edges(tab: BrowserTab) -> List<List<TestColor>> {
  develop(tab)
  [
    colors_along(tab, -1.5, 20, 2, 20),
    colors_along(tab, 80.4, 20, 2, 20),
    List.filled_by(20, k => color_at(tab, -3.5, 20 + F32(k) * 2)),
    List.filled_by(20, k => color_at(tab, 153.5, 20 + F32(k) * 2)),
  ]
}

fn is_icy(c: TestColor) -> Bool { c.b > 80 and c.b > c.g > c.r }

test "every edge is frosty in the cold, and the frost has gone a second after a flip" {
  set_time_limit(5m)
  tab = open_with_gpu()
  bare = edges(tab)
  expect not bare.any(edge => edge.any(is_icy))
  tab.click("A cold day")
  wait(500ms)
  expect edges(tab).all(edge => edge.count(is_icy) >= 15)
  tab.click("A cold day")
  wait(800ms)
  expect not edges(tab).any(edge => edge.any(is_icy))
}

// A rush leaves the slab's face gold, and bands of red, blue and gray behind it, from top to
// bottom.
test "each color of graphite shows through the frost, two cells in from the edge" {
  set_time_limit(5m)
  tab = open_with_gpu()
  tab.click("A cold day")
  load(tab, "Solid slab")
  tab.click("Rush")
  wait(10s)
  develop(tab)
  for y in [F32(2), 78] {
    row = colors_along(tab, y, 106, 0.25, 52)
    expect row.any(is_gold) and row.any(is_red) and row.any(is_blue) and row.any(is_gray)
  }
}
