// Strokes, by pointer and by keyboard.
import test_tabs { BrowserTab, css, open_tab, wait }
import ./helpers {
  Ledger, color_at, develop, drag_along, health_shown, is_gray, is_teal, ledger, load, open_page,
  open_with_gpu, point_at, run_at,
}

with test_tabs

test "a grain and a channel appear where they're drawn, and can be undone" {
  set_time_limit(5m)
  tab = open_with_gpu()
  tab.click("Rest")
  load(tab, "Blank")
  drag_along(tab, 20, 30, 60)
  develop(tab)
  expect is_gray(color_at(tab, 45, 20))
  expect [(F32(45), F32(60)), (45, 29), (70, 20), (20, 20)].all(
    ((x, y)) => is_teal(color_at(tab, x, y))
  )

  tab.press("c")
  drag_along(tab, 20, 20, 45)
  develop(tab)
  expect is_teal(color_at(tab, 40, 20)) and is_gray(color_at(tab, 55, 20))

  tab.click("Undo")
  develop(tab)
  expect is_gray(color_at(tab, 40, 20))
}

test "a grain is in the picture before it's let go, with its outline" {
  set_time_limit(5m)
  tab = open_with_gpu()
  tab.click("Rest")
  load(tab, "Laser-cut comb")
  develop(tab)
  expect is_teal(color_at(tab, 45, 33.5)) and is_gray(color_at(tab, 45, 40.3))

  point_at(tab, 30, 33.5)
  tab.pointer_down()
  point_at(tab, 70, 33.5)
  develop(tab)
  expect is_gray(color_at(tab, 45, 33.5)) and color_at(tab, 45, 40.3).r < 35
}

test "the drawing outlasts the GPU" {
  set_time_limit(5m)
  tab = open_with_gpu()
  tab.click("Rest")
  load(tab, "Blank")
  drag_along(tab, 60, 30, 60)
  wait(200ms)
  tab.lose_gpu(missing_for: 1s)
  wait(3s)
  develop(tab)
  expect is_gray(color_at(tab, 45, 60)) and is_teal(color_at(tab, 45, 20))
}

fn rest_on_blank(tab: BrowserTab) {
  tab.click("Rest")
  load(tab, "Blank")
  wait(200ms)
}

test "C and G pick the tools, a right click draws nothing, and Ctrl+Z takes a stroke back" {
  set_time_limit(2m)
  tab = open_page()
  rest_on_blank(tab)
  for (key, picked, other) in [("c", "Channel", "Grain"), ("g", "Grain", "Channel")] {
    tab.press(key)
    expect tab.attribute(picked, "aria-pressed") == "true"
    expect tab.attribute(other, "aria-pressed") == "false"
  }

  blank = ledger(tab)
  tab.right_click(css("canvas"))
  wait(200ms)
  expect ledger(tab) == blank

  drag_along(tab, 40, 30, 60)
  wait(200ms)
  expect ledger(tab).liquid < blank.liquid
  tab.press("ctrl+z")
  wait(200ms)
  expect ledger(tab) == blank
}

fn ledger_after_touch(has_second_finger: Bool) -> Ledger {
  tab = open_page(is_phone: true)
  rest_on_blank(tab)
  tab.scroll_by(css("html"), 0, -2000)
  wait(200ms)
  (picture, blank) = (css("canvas"), ledger(tab))
  tab.finger_down(picture, 60, 60)
  tab.finger_move(picture, 120, 60)
  if has_second_finger {
    tab.finger_down(picture, 60, 140, finger: 2)
    tab.finger_move(picture, 180, 140, finger: 2)
    tab.finger_up(finger: 2)
  }

  tab.finger_move(picture, 200, 60)
  tab.finger_up()
  wait(200ms)
  drawn = ledger(tab)
  tab.close()
  expect drawn.liquid < blank.liquid
  drawn
}

test "a second finger that comes and goes in the middle of a stroke changes nothing" {
  set_time_limit(2m)
  expect ledger_after_touch(true) == ledger_after_touch(false)
}

// ## The keyboard

test "a grain can be drawn, and a cell read, with the keyboard alone" {
  set_time_limit(2m)
  tab = open_tab("/")
  tab.click("Rest")
  load(tab, "Blank")
  tab.focus(css("canvas"))
  tab.press("right")
  wait(100ms)
  expect tab.texts(css(".cursor")) == ["Liquid: 100% of its usual lithium"]

  tab.press("space")
  wait(100ms)
  expect tab.texts(css(".cursor")) == ["Inside: 0% full"]
}

test "the first Tab reaches the picture, which then says what its keys do" {
  tab = open_tab("/")
  expect not tab.is_visible(css("#brush-keys"))
  tab.press("tab")
  expect tab.is_focused(css("canvas")) and tab.is_visible(css("#brush-keys"))
}

test "the keyboard makes the same stroke as the mouse, with any brush and in any direction" {
  set_time_limit(2m)
  (tool, size) = each(("Grain", "1"), ("Grain", "6"), ("Channel", "1"), ("Channel", "4"))
  (key, right, down) =
    each(("left", F32(-1), F32(0)), ("right", 1, 0), ("up", 0, -1), ("down", 0, 1))

  tab = open_tab("/")
  tab.set_frame_rate(15)
  tab.click("Rest")
  load(tab, "Solid slab")
  tab.click(tool)
  tab.type("Size", size)
  wait(100ms)
  untouched = ledger(tab)

  // The keyboard's brush starts in the middle of the electrode, and Shift takes it 8 cells.
  tab.focus(css("canvas"))
  tab.press(key)
  tab.key_down("space")
  for step in [key, "shift+{key}"] { tab.press(step) }
  tab.key_up("space")
  tab.press("shift+{key}")
  wait(100ms)
  by_keyboard = ledger(tab)

  tab.click("Undo")
  point_at(tab, 60.5 + right, 40.5 + down)
  tab.pointer_down()
  point_at(tab, 60.5 + right * 10, 40.5 + down * 10)
  tab.pointer_up()
  wait(100ms)
  expect ledger(tab) == by_keyboard and by_keyboard != untouched
}

test "the keyboard's brush stays in the battery, and its stroke ends when the focus leaves" {
  set_time_limit(2m)
  tab = open_tab("/")
  tab.click("Rest")
  load(tab, "Blank")
  tab.focus(css("canvas"))
  for _ in 0..12 { tab.press("shift+left") }
  tab.key_down("space")
  wait(100ms)
  expect tab.texts(css(".cursor")) == ["Inside: 0% full"]
  dabbed = ledger(tab)

  tab.focus("Size")
  tab.key_up("space")
  expect tab.count(css(".cursor")) == 0
  tab.focus(css("canvas"))
  tab.press("right")
  wait(100ms)
  expect ledger(tab) == dabbed
}

fn press_times(tab: BrowserTab, key: Str, times: Int) {
  for _ in 0..times {
    tab.press(key)
    wait(50ms)
  }
}

test "a grain that's drawn slowly down a worn slab's face leaves its dead lithium" {
  set_time_limit(10m)
  tab = open_page()
  load(tab, "Solid slab")
  run_at(tab, 80, 60s)
  run_at(tab, -30, 4s)
  run_at(tab, 0, 1s)
  dead = ledger(tab).dead
  expect dead > 71_000_000 and health_shown(tab) == "Health 92.5%"

  tab.focus(css("canvas"))
  press_times(tab, "shift+right", 7)
  press_times(tab, "shift+up", 5)
  tab.key_down("space")
  press_times(tab, "down", 79)
  tab.key_up("space")
  wait(100ms)
  expect ledger(tab).dead == dead and 50_000_000 < ledger(tab).graphite < 53_000_000
  expect health_shown(tab) == "Health 92.3%"

  tab.click("Undo")
  wait(100ms)
  expect health_shown(tab) == "Health 92.5%"
}
