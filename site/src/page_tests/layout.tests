// What fits on a laptop and on a phone.
import test_tabs { css, open_tab, wait }
import ./helpers { drag_along, headline, load, open_page }

with test_tabs

test "on a phone, the picture, the gauge and the slider are all in sight" {
  set_time_limit(2m)
  tab = open_tab("/")
  tab.resize(390, 700)
  expect not tab.overflows_horizontally(css("html"))
  for part in [css("canvas"), css(".gauges"), css(".dial")] {
    box = tab.bounding_box(part)
    expect box.y + box.height < 700
  }
}

test "a drawing's line is labeled as your own, and the page fits a laptop and a phone" {
  set_time_limit(10m)
  tab = open_page()
  load(tab, "Solid slab")
  tab.type("Charging rate", "45")
  tab.resize(1280, 800)
  tab.click("Channel")
  drag_along(tab, 20, 60, 124)
  tab.click("Start the wear test")
  wait(66s)
  expect tab.texts(css(".wear li b")) == ["Your own, 4.5C"]

  tab.click("Start the wear test")
  wait(200ms)
  for part in ["canvas", ".says", ".inside", ".health", ".dial", ".narrator", ".wear"] {
    box = tab.bounding_box(css(part))
    expect 0 <= box.y and box.y + box.height <= 800 and 0 <= box.x and box.x + box.width <= 1280
  }

  tab.resize(360, 700)
  expect tab.count(css(".wear polyline")) == 2 and not tab.overflows_horizontally(css("html"))
}

test "with the longest cold label and the cold's caption, the page fits a laptop and a phone" {
  set_time_limit(10m)
  tab = open_page()
  tab.resize(1280, 800)
  caption_height = tab.bounding_box(css(".narrator")).height
  load(tab, "Laser-cut comb")
  tab.click("A cold day")
  tab.click("Start the wear test")
  wait(66s)
  tab.click("Rush")
  tab.click("Empty")
  wait(3s)
  expect headline(tab) == "The cold is plating metal"
  expect tab.bounding_box(css(".narrator")).height == caption_height
  expect tab.texts(css(".wear li b")) == ["Laser-cut comb, 6.0C, cold"]
  for part in [".bench", "aside", ".cold"] {
    box = tab.bounding_box(css(part))
    expect 0 <= box.y and box.y + box.height <= 800 and 0 <= box.x and box.x + box.width <= 1280
  }

  expect not tab.overflows_horizontally(css(".wear ul"))
  tab.resize(360, 700)
  expect not tab.overflows_horizontally(css("html"))
  expect not tab.overflows_horizontally(css(".wear ul"))
}
