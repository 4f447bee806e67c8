// The ring that shows the brush, and its label.
import test_tabs { BrowserTab, css, open_tab, wait }
import ./helpers { load, open_page, pixel_of, point_at, run_at }

with test_tabs

test "the brush follows the pointer, and says what's under it" {
  set_time_limit(2m)
  tab = open_tab("/")
  tab.click("Rest")
  load(tab, "Laser-cut comb")
  tab.type("Size", "5")
  point_at(tab, 100, 14)
  wait(100ms)
  expect tab.texts(css(".cursor")) == ["Inside: 0% full"]

  // A brush of this size is 18 cells wide.
  (canvas, brush) = (tab.bounding_box(css("canvas")), tab.bounding_box(css(".cursor")))
  (left, top) = pixel_of(tab, 91, 5)
  expect (brush.x - canvas.x - left).abs() < 2 and (brush.y - canvas.y - top).abs() < 2

  point_at(tab, 100, 20.5)
  wait(100ms)
  expect tab.has_text(css(".cursor"), "Liquid: ")
}

test "in a narrow window, the label for a grain beside the copper isn't cut off" {
  set_time_limit(2m)
  tab = open_tab("/")
  tab.resize(420, 800)
  tab.click("Rest")
  load(tab, "Solid slab")
  point_at(tab, 0.5, 20)
  wait(100ms)
  expect tab.texts(css(".cursor")) == ["Inside: 0% full"]
  expect tab.bounding_box(css(".cursor p")).x >= 0
}

test "the label for a cell with both metal and crust fits a narrow window" {
  set_time_limit(2m)
  tab = open_page()
  load(tab, "Solid slab")
  tab.type("Charging rate", "80")
  tab.resize(360, 700)
  run_at(tab, 80, 2s)
  run_at(tab, -40, 500ms)
  run_at(tab, 80, 2s)
  tab.scroll_by(css("html"), 0, -2000)
  point_at(tab, 118.5, 20)
  wait(140ms)
  expect tab.has_text(css(".cursor"), "% full, plated, with dead lithium")
  box = tab.bounding_box(css(".cursor p"))
  expect 0 <= box.x and box.x + box.width <= 360 and not tab.overflows_horizontally(css("html"))
}

fn expect_whole_label(tab: BrowserTab, width: Int, height: Int) {
  wait(140ms)
  box = tab.bounding_box(css(".cursor p"))
  expect box.width > 60 and 0 <= box.x and box.x + box.width <= F64(width)
  expect 0 <= box.y and box.y + box.height <= F64(height)
  expect not tab.overflows_horizontally(css("html"))
}

// Every cell of a blank electrode is an open pore, which has a long label.
fn open_blank_electrode(width: Int, height: Int, brush_size: Str) -> BrowserTab {
  tab = open_tab("/")
  tab.set_frame_rate(15)
  tab.click("Rest")
  load(tab, "Blank")
  tab.type("Size", brush_size)
  tab.resize(width, height)
  tab.scroll_by(css("html"), 0, -2000)
  tab
}

test "wherever the pointer puts the brush, all of its label is in the window" {
  set_time_limit(5m)
  (width, height) = each((360, 700), (420, 800), (1280, 720))
  tab = open_blank_electrode(width, height, each("1", "6"))
  for x in [F32(0.5), 64, 127.5] {
    for y in [F32(0.5), 20, 79.5] {
      point_at(tab, x, y)
      expect_whole_label(tab, width, height)
      expect tab.texts(css(".cursor")) == ["Liquid: 100% of its usual lithium"]
    }
  }
}

test "the label sits just above the brush, and doesn't get in the pointer's way" {
  set_time_limit(2m)
  tab = open_blank_electrode(1280, 720, "1")
  for y in [F32(70), 65, 60] {
    point_at(tab, 64, y)
    wait(140ms)
    (label, brush) = (tab.bounding_box(css(".cursor p")), tab.bounding_box(css(".cursor")))
    expect (label.x + label.width / 2 - brush.x - brush.width / 2).abs() < 2
    expect 0 < brush.y - label.y - label.height < 8

    // The next place is under the label.
    expect label.y < tab.bounding_box(css("canvas")).y + pixel_of(tab, 64, y - 5).1 < brush.y - 8
  }
}

test "wherever the keyboard puts the brush, all of its label is in the window" {
  set_time_limit(5m)
  (width, height) = each((360, 700), (420, 800), (1280, 720))
  tab = open_blank_electrode(width, height, "6")
  tab.focus(css("canvas"))
  for (key, strides) in [("left", 8), ("up", 5), ("right", 16), ("down", 10), ("left", 16)] {
    for _ in 0..strides { tab.press("shift+{key}") }
    expect_whole_label(tab, width, height)
  }
}

test "the label stays in the window when the top of the picture is scrolled out of it" {
  set_time_limit(2m)
  tab = open_blank_electrode(420, 600, "6")
  tab.focus(css("canvas"))
  tab.scroll_by(css("canvas"), 0, 150)
  wait(500ms)
  hidden = -tab.bounding_box(css("canvas")).y
  expect hidden > 50
  tab.point_at(css("canvas"), 15, hidden + 2)
  expect_whole_label(tab, 420, 600)

  tab.hover("Charging rate")
  for _ in 0..5 {
    tab.press("shift+up")
    expect_whole_label(tab, 420, 600)
  }
}
