// Whole strokes, as the page shows them. Times are by the clock.
import test_tabs { BrowserTab, css, wait }
import ./looking {
  color_at, develop, drag_along, gauge, health_shown, is_gray, is_teal, ledger, load, meter,
  open_page, open_with_gpu, point_at, run_at,
}

with test_tabs

fn press_times(tab: BrowserTab, key: Str, times: Int) {
  for _ in 0..times {
    tab.press(key)
    wait(50ms)
  }
}

test "a grain that's drawn slowly down a worn slab's face leaves its dead lithium" {
  set_time_limit(10m)
  tab = open_page()
  load(tab, "Solid slab")
  run_at(tab, 80, 60s)
  run_at(tab, -30, 4s)
  run_at(tab, 0, 1s)
  dead = ledger(tab).dead
  expect dead > 71_000_000 and health_shown(tab) == "Health 92.5%"

  tab.focus(css("canvas"))
  press_times(tab, "shift+right", 7)
  press_times(tab, "shift+up", 5)
  tab.key_down("space")
  press_times(tab, "down", 79)
  tab.key_up("space")
  wait(100ms)
  expect ledger(tab).dead == dead and 50_000_000 < ledger(tab).graphite < 53_000_000
  expect health_shown(tab) == "Health 92.3%"

  tab.click("Undo")
  wait(100ms)
  expect health_shown(tab) == "Health 92.5%"
}

test "a grain is in the picture before it's let go, with its outline" {
  set_time_limit(5m)
  tab = open_with_gpu()
  tab.click("Rest")
  load(tab, "Laser-cut comb")
  develop(tab)
  expect is_teal(color_at(tab, 45, 33.5)) and is_gray(color_at(tab, 45, 40.3))

  point_at(tab, 30, 33.5)
  tab.pointer_down()
  point_at(tab, 70, 33.5)
  develop(tab)
  expect is_gray(color_at(tab, 45, 33.5)) and color_at(tab, 45, 40.3).r < 35
}

fn hatched_to(tab: BrowserTab) -> F64 {
  style = tab.attribute(css(".ghost-level"), "style") else panic("no hatching")
  style.replace("width: ", "").replace("%;", "").to_float() else panic("no width")
}

test "a channel that's cut in a rest starts the count and the hatching afresh, and so does Undo" {
  set_time_limit(5m)
  tab = open_page()
  load(tab, "Solid slab")
  run_at(tab, 60, 8s)
  run_at(tab, 0, 1s)
  expect gauge(tab) == 84 and tab.texts(css(".slip")) == ["▼ 11 at rest"]
  tab.click("Channel")
  drag_along(tab, 40.5, 124, 12)
  wait(200ms)
  expect 22 <= gauge(tab) <= 23 and (hatched_to(tab) - 23).abs() < 1
  expect tab.texts(css(".slip")).join("") is "" | "▼ 1 at rest"
  wait(10s)
  expect tab.texts(css(".slip")).join("") is "▼ 2 at rest" | "▼ 3 at rest"

  tab.click("Undo")
  wait(100ms)
  expect tab.texts(css(".slip")).join("") == "" and (hatched_to(tab) - F64(gauge(tab))).abs() < 1
}

test "the meter holds a cold drain's rate after a grain is drawn across full ones" {
  set_time_limit(10m)
  tab = open_page()
  load(tab, "Fine powder")
  run_at(tab, 10, 60s)
  tab.click("A cold day")
  run_at(tab, -5, 500ms)
  drag_along(tab, 40.5, 0.5, 119.5)
  for _ in 0..20 {
    wait(100ms)
    expect meter(tab) is "0.4C flowing out" | "0.5C flowing out" and ledger(tab).metal == 0
  }
}
