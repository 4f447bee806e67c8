import test_tabs { BrowserTab, css, open_tab, wait }
import ./looking {
  color_at, colors_along, develop, drag_along, gauge, headline, is_blue, is_electron, is_fiber,
  is_gold, is_gray, is_ion, is_red, is_silver, is_teal, ledger, line_end, load, open_with_gpu,
  pixel_of, point_at, really_inside, run_at,
}
import ./picture/layout

with test_tabs

// ## The picture

test "the picture has every part of the battery, and its grains fill from the skin inward" {
  set_time_limit(5m)
  tab = open_with_gpu()
  develop(tab)
  (copper, aluminum) = (color_at(tab, -2, 40), color_at(tab, 151, 40))
  expect copper.r > copper.b + 80
  expect aluminum.r > 120 and aluminum.b > aluminum.r
  expect is_teal(color_at(tab, 120.3, 40))
  expect colors_along(tab, 50, 121, 0.25, 24).count(is_fiber) >= 3
  expect colors_along(tab, 30, 40, 2, 20).count(is_gray) >= 10
  sheet = color_at(tab, 139, 40)
  expect sheet.b > sheet.r > sheet.g
  beads_before = colors_along(tab, 42, 129, 2, 11).count(is_ion)

  wait(4s)
  develop(tab)
  row = colors_along(tab, 30, 70, 0.5, 80)
  expect row.any(is_gold) and row.any(is_red) and row.any(is_blue) and row.any(is_gray)
  expect 0 < colors_along(tab, 42, 129, 2, 11).count(is_ion) < beads_before
  expect colors_along(tab, layout.wire_y, 30, 0.25, 20).any(is_electron)

  // In a rest, the gold skins fade as the gray cores fill, and the wire goes dim.
  tab.click("Rest")
  wait(4s)
  develop(tab)
  rested = colors_along(tab, 30, 70, 0.5, 80)
  expect rested.count(is_gold) < row.count(is_gold) and rested.count(is_gray) < row.count(is_gray)
  expect not colors_along(tab, layout.wire_y, 30, 0.25, 20).any(is_electron)
}

test "a grain and a channel appear where they're drawn, and can be undone" {
  set_time_limit(5m)
  tab = open_with_gpu()
  tab.click("Rest")
  load(tab, "Blank")
  drag_along(tab, 20, 30, 60)
  develop(tab)
  expect is_gray(color_at(tab, 45, 20))
  expect [(F32(45), F32(60)), (45, 29), (70, 20), (20, 20)].all(
    ((x, y)) => is_teal(color_at(tab, x, y))
  )

  tab.press("c")
  drag_along(tab, 20, 20, 45)
  develop(tab)
  expect is_teal(color_at(tab, 40, 20)) and is_gray(color_at(tab, 55, 20))

  tab.click("Undo")
  develop(tab)
  expect is_gray(color_at(tab, 40, 20))
}

test "a pore stays dark until a channel joins it to the separator" {
  set_time_limit(5m)
  tab = open_with_gpu()
  tab.click("Rush")
  load(tab, "Solid slab")
  tab.click("Channel")
  drag_along(tab, 40, 60, 90)
  wait(1s)
  develop(tab)
  sealed = color_at(tab, 75, 40)
  expect sealed.g < sealed.r < 35 and is_gray(color_at(tab, 75, 43))

  drag_along(tab, 40, 90, 124)
  wait(1s)
  develop(tab)
  expect is_teal(color_at(tab, 75, 40)) and not is_gray(color_at(tab, 75, 43))
}

test "the drawing outlasts the GPU" {
  set_time_limit(5m)
  tab = open_with_gpu()
  tab.click("Rest")
  load(tab, "Blank")
  drag_along(tab, 60, 30, 60)
  wait(200ms)
  tab.lose_gpu(missing_for: 1s)
  wait(3s)
  develop(tab)
  expect is_gray(color_at(tab, 45, 60)) and is_teal(color_at(tab, 45, 20))
}

test "ions glow in the liquid" {
  set_time_limit(5m)
  tab = open_with_gpu()
  load(tab, "Solid slab")
  develop(tab)
  expect colors_along(tab, 30, 120, 0.25, 30).any(is_ion)
}

test "metal grows out into the liquid in a rush, but not in a gentle charge" {
  set_time_limit(5m)
  tab = open_with_gpu()
  load(tab, "Solid slab")
  tab.click("Rush")
  wait(3s)
  develop(tab)
  expect List.filled_by(40, k => color_at(tab, 120.3, 20 + F32(k) * 0.4)).count(is_silver) >= 5

  load(tab, "Mixed grains")
  tab.click("Gentle")
  wait(3s)
  develop(tab)
  expect not List.filled_by(40, k => color_at(tab, 120.3, 20 + F32(k) * 0.4)).any(is_silver)
}

// ## The panels

test "the gauge runs ahead in a rush, and slips back in a rest" {
  set_time_limit(2m)
  tab = open_tab("/")
  tab.click("Rush")
  wait(2s)
  expect tab.is_visible("6.0C, a fill in 10 min") and tab.is_visible("6.0C flowing in")
  expect 19 <= really_inside(tab) <= 21
  wait(3s)
  (rushed, stored) = (gauge(tab), really_inside(tab))
  expect rushed > stored + 35
  expect headline(tab) == "Metal is plating"

  run_at(tab, 0, 4s)
  (rested, still_stored) = (gauge(tab), really_inside(tab))
  expect rested < rushed - 15 and stored <= still_stored <= stored + 1
  expect tab.texts(css(".slip")) == ["▼ {rushed - rested} at rest"]
  expect tab.is_visible("No current") and headline(tab) == "The gauge is slipping back"

  tab.click("Drain")
  wait(500ms)
  expect tab.is_visible("3.0C flowing out") and headline(tab) == "Lithium is dying"
  wait(1s)
  expect tab.is_visible("3.0C flowing out") and headline(tab) == "Running a lamp"
}

test "the ledger's rows add up to the same total as the lithium moves" {
  set_time_limit(2m)
  tab = open_tab("/")
  tab.click("Rush")
  wait(5s)
  looking.Ledger { graphite, metal, liquid, cathode, dead, total } = ledger(tab)
  expect 0 < metal < liquid < graphite < cathode
  expect graphite + metal + liquid + cathode == total == 1_500_000_000 and dead == 0
}

test "in a rest the ledger's graphite stands still, while the gauge slips" {
  set_time_limit(2m)
  tab = open_tab("/")
  tab.click("Gentle")
  wait(3s)
  tab.click("Rest")
  wait(200ms)
  (graphite, says, inside) = (ledger(tab).graphite, gauge(tab), really_inside(tab))
  for _ in 0..8 {
    wait(500ms)
    expect ledger(tab).graphite == graphite
      and ledger(tab).metal == 0
      and really_inside(tab) == inside
    expect tab.is_visible("No current")
  }

  expect graphite > 30_000_000 and gauge(tab) < says - 2
}

test "the page says when the charger has cut back, and a rest then keeps what's stored" {
  set_time_limit(5m)
  tab = open_tab("/")
  tab.set_frame_rate(15)
  load(tab, "Solid slab")
  run_at(tab, 80, 60s)
  expect headline(tab) == "Too much metal has plated"
  expect tab.has_text(css(".narrator p"), "the charger has cut back")
  expect 142_790_000 < ledger(tab).metal < 143_000_000

  tab.click("Rest")
  wait(200ms)
  expect headline(tab) == "The gauge is slipping back"
  stored = ledger(tab).stored()
  wait(2s)
  expect ledger(tab).stored() == stored
}

test "the caption answers Rest and Drain at once, but otherwise stays up for a second" {
  set_time_limit(2m)
  tab = open_tab("/")
  tab.click("Rush")
  wait(3s)
  tab.click("Rest")
  wait(200ms)
  expect headline(tab) == "The gauge is slipping back"
  wait(300ms)
  tab.click("Drain")
  wait(200ms)
  expect headline(tab) == "Running a lamp"

  // At this rate, the slab's gauge is well ahead in a third of a second, and metal plates after
  // one.
  load(tab, "Solid slab")
  run_at(tab, 5, 200ms)
  expect headline(tab) == "Charging gently"
  wait(800ms)
  expect headline(tab) == "Charging gently" and gauge(tab) - really_inside(tab) > 25
  wait(2s)
  expect headline(tab) == "Metal is plating"
}

test "a drain of a new battery says that it's empty, unless there's no graphite" {
  set_time_limit(2m)
  tab = open_tab("/")
  tab.click("Drain")
  load(tab, "Mixed grains")
  wait(200ms)
  expect headline(tab) == "The battery is empty" and tab.is_visible("No current")
  tab.click("Gentle")
  wait(200ms)
  expect headline(tab) == "Charging gently"

  tab.click("Drain")
  load(tab, "Blank")
  wait(200ms)
  expect headline(tab) == "There's no graphite yet"
}

test "without a GPU, the page says so" {
  expect open_tab("/").is_visible("The picture needs a browser with WebGPU.")
}

test "the charts show the gauge above the true charge, and less current than was asked for" {
  set_time_limit(2m)
  tab = open_tab("/")
  tab.click("Rush")
  wait(5s)
  (says, inside) = (gauge(tab), really_inside(tab))
  expect (100 - line_end(tab, ".fullness polyline.apparent") - F64(says)).abs() < 2
  expect (100 - line_end(tab, ".fullness polyline.real") - F64(inside)).abs() < 2
  expect line_end(tab, ".rate polyline.apparent") == 16.7
  expect 30 < line_end(tab, ".rate polyline.real") < 45
}

test "the demo drives until the rate is set by hand, and can be asked to drive again" {
  set_time_limit(2m)
  tab = open_tab("/")
  wait(200ms)
  expect tab.is_checked("Let the demo drive") and tab.value("Charging rate") == "60"
  run_at(tab, 25, 200ms)
  expect not tab.is_checked("Let the demo drive") and tab.is_visible("2.5C, a fill in 24 min")
  tab.click("Let the demo drive")
  wait(200ms)
  expect tab.is_checked("Let the demo drive") and tab.value("Charging rate") == "60"
}

test "a pit stop counts down, and then shows its score and its medal" {
  set_time_limit(2m)
  tab = open_tab("/")
  tab.type("Charging rate", "30")
  tab.click("Start")
  wait(2500ms)
  expect tab.has_text(css(".challenge p"), "7:") and tab.count(css(".won")) == 0
  wait(8s)
  expect tab.has_text(css(".challenge p"), "A clean stop, with 334 million stored.")
  expect tab.texts(css(".challenge li"))
    == ["★ Bronze 320", "☆ Silver 400", "☆ Gold 520", "Best 334"]
}

test "the brush follows the pointer, and says what's under it" {
  set_time_limit(2m)
  tab = open_tab("/")
  tab.click("Rest")
  load(tab, "Laser-cut comb")
  tab.type("Size", "5")
  point_at(tab, 100, 14)
  wait(100ms)
  expect tab.texts(css(".cursor")) == ["Inside: 0% full"]

  // A brush of this size is 18 cells wide.
  (canvas, brush) = (tab.bounding_box(css("canvas")), tab.bounding_box(css(".cursor")))
  (left, top) = pixel_of(tab, 91, 5)
  expect (brush.x - canvas.x - left).abs() < 2 and (brush.y - canvas.y - top).abs() < 2

  point_at(tab, 100, 20.5)
  wait(100ms)
  expect tab.has_text(css(".cursor"), "Liquid: ")
}

test "on a phone, the picture, the gauge and the slider are all in sight" {
  set_time_limit(2m)
  tab = open_tab("/")
  tab.resize(390, 700)
  expect not tab.overflows_horizontally(css("html"))
  for part in [css("canvas"), css(".gauges"), css(".dial")] {
    box = tab.bounding_box(part)
    expect box.y + box.height < 700
  }
}

test "on a fast screen, emptying doesn't flash a ledger with no liquid, or the caption for a rest" {
  set_time_limit(2m)
  tab = open_tab("/")
  tab.set_frame_rate(144)
  tab.click("Rush")
  wait(100ms)
  for _ in 0..5 {
    tab.click("Empty")
    wait(7ms)
    expect ledger(tab).liquid > 280_000_000 and headline(tab) == "Only the skins are filling"
  }
}

test "the ledger has the liquid's lithium before the first frame" {
  expect ledger(open_tab("/")) == looking.Ledger {
    graphite: 0,
    metal: 0,
    liquid: 283_280_000,
    cathode: 1_216_720_000,
    dead: 0,
    total: 1_500_000_000,
  }
}

// ## The keyboard

test "a grain can be drawn, and a cell read, with the keyboard alone" {
  set_time_limit(2m)
  tab = open_tab("/")
  tab.click("Rest")
  load(tab, "Blank")
  tab.focus(css("canvas"))
  tab.press("right")
  wait(100ms)
  expect tab.texts(css(".cursor")) == ["Liquid: 100% of its usual lithium"]

  tab.press("space")
  wait(100ms)
  expect tab.texts(css(".cursor")) == ["Inside: 0% full"]
}

test "the first Tab reaches the picture, which then says what its keys do" {
  tab = open_tab("/")
  expect not tab.is_visible(css("#brush-keys"))
  tab.press("tab")
  expect tab.is_focused(css("canvas")) and tab.is_visible(css("#brush-keys"))
}

test "the keyboard makes the same stroke as the mouse, with any brush and in any direction" {
  set_time_limit(2m)
  (tool, size) = each(("Grain", "1"), ("Grain", "6"), ("Channel", "1"), ("Channel", "4"))
  (key, right, down) =
    each(("left", F32(-1), F32(0)), ("right", 1, 0), ("up", 0, -1), ("down", 0, 1))

  tab = open_tab("/")
  tab.set_frame_rate(15)
  tab.click("Rest")
  load(tab, "Solid slab")
  tab.click(tool)
  tab.type("Size", size)
  wait(100ms)
  untouched = ledger(tab)

  // The keyboard's brush starts in the middle of the electrode, and Shift takes it 8 cells.
  tab.focus(css("canvas"))
  tab.press(key)
  tab.key_down("space")
  for step in [key, "shift+{key}"] { tab.press(step) }
  tab.key_up("space")
  tab.press("shift+{key}")
  wait(100ms)
  by_keyboard = ledger(tab)

  tab.click("Undo")
  point_at(tab, 60.5 + right, 40.5 + down)
  tab.pointer_down()
  point_at(tab, 60.5 + right * 10, 40.5 + down * 10)
  tab.pointer_up()
  wait(100ms)
  expect ledger(tab) == by_keyboard and by_keyboard != untouched
}

test "the keyboard's brush stays in the battery, and its stroke ends when the focus leaves" {
  set_time_limit(2m)
  tab = open_tab("/")
  tab.click("Rest")
  load(tab, "Blank")
  tab.focus(css("canvas"))
  for _ in 0..12 { tab.press("shift+left") }
  tab.key_down("space")
  wait(100ms)
  expect tab.texts(css(".cursor")) == ["Inside: 0% full"]
  dabbed = ledger(tab)

  tab.focus("Size")
  tab.key_up("space")
  expect tab.count(css(".cursor")) == 0
  tab.focus(css("canvas"))
  tab.press("right")
  wait(100ms)
  expect ledger(tab) == dabbed
}

// ## The brush's label

test "in a narrow window, the label for a grain beside the copper isn't cut off" {
  set_time_limit(2m)
  tab = open_tab("/")
  tab.resize(420, 800)
  tab.click("Rest")
  load(tab, "Solid slab")
  point_at(tab, 0.5, 20)
  wait(100ms)
  expect tab.texts(css(".cursor")) == ["Inside: 0% full"]
  expect tab.bounding_box(css(".cursor p")).x >= 0
}

fn expect_whole_label(tab: BrowserTab, width: Int, height: Int) {
  wait(140ms)
  box = tab.bounding_box(css(".cursor p"))
  expect box.width > 60 and 0 <= box.x and box.x + box.width <= F64(width)
  expect 0 <= box.y and box.y + box.height <= F64(height)
  expect not tab.overflows_horizontally(css("html"))
}

// Every cell of a blank electrode is an open pore, which has a long label.
fn open_blank_electrode(width: Int, height: Int, brush_size: Str) -> BrowserTab {
  tab = open_tab("/")
  tab.set_frame_rate(15)
  tab.click("Rest")
  load(tab, "Blank")
  tab.type("Size", brush_size)
  tab.resize(width, height)
  tab.scroll_by(css("html"), 0, -2000)
  tab
}

test "wherever the pointer puts the brush, all of its label is in the window" {
  set_time_limit(5m)
  (width, height) = each((360, 700), (420, 800), (1280, 720))
  tab = open_blank_electrode(width, height, each("1", "6"))
  for x in [F32(0.5), 64, 127.5] {
    for y in [F32(0.5), 20, 79.5] {
      point_at(tab, x, y)
      expect_whole_label(tab, width, height)
      expect tab.texts(css(".cursor")) == ["Liquid: 100% of its usual lithium"]
    }
  }
}

test "the label sits just above the brush, and doesn't get in the pointer's way" {
  set_time_limit(2m)
  tab = open_blank_electrode(1280, 720, "1")
  for y in [F32(70), 65, 60] {
    point_at(tab, 64, y)
    wait(140ms)
    (label, brush) = (tab.bounding_box(css(".cursor p")), tab.bounding_box(css(".cursor")))
    expect (label.x + label.width / 2 - brush.x - brush.width / 2).abs() < 2
    expect 0 < brush.y - label.y - label.height < 8

    // The next place is under the label.
    expect label.y < tab.bounding_box(css("canvas")).y + pixel_of(tab, 64, y - 5).1 < brush.y - 8
  }
}

test "wherever the keyboard puts the brush, all of its label is in the window" {
  set_time_limit(5m)
  (width, height) = each((360, 700), (420, 800), (1280, 720))
  tab = open_blank_electrode(width, height, "6")
  tab.focus(css("canvas"))
  for (key, strides) in [("left", 8), ("up", 5), ("right", 16), ("down", 10), ("left", 16)] {
    for _ in 0..strides { tab.press("shift+{key}") }
    expect_whole_label(tab, width, height)
  }
}

test "the label stays in the window when the top of the picture is scrolled out of it" {
  set_time_limit(2m)
  tab = open_blank_electrode(420, 600, "6")
  tab.focus(css("canvas"))
  tab.scroll_by(css("canvas"), 0, 150)
  wait(500ms)
  hidden = -tab.bounding_box(css("canvas")).y
  expect hidden > 50
  tab.point_at(css("canvas"), 15, hidden + 2)
  expect_whole_label(tab, 420, 600)

  tab.hover("Charging rate")
  for _ in 0..5 {
    tab.press("shift+up")
    expect_whole_label(tab, 420, 600)
  }
}
