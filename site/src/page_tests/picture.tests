// What the GPU draws.
import test_tabs { BrowserTab, TestColor, css, open_tab, wait }
import ../picture/layout
import ./helpers {
  color_at, colors_along, develop, drag_along, is_blue, is_brown, is_electron, is_fiber, is_gold,
  is_gray, is_ion, is_red, is_silver, is_teal, load, open_with_gpu,
}

with test_tabs

test "the picture has every part of the battery, and its grains fill from the skin inward" {
  set_time_limit(5m)
  tab = open_with_gpu()
  develop(tab)
  (copper, aluminum) = (color_at(tab, -2, 40), color_at(tab, 151, 40))
  expect copper.r > copper.b + 80
  expect aluminum.r > 120 and aluminum.b > aluminum.r
  expect is_teal(color_at(tab, 120.3, 40))
  expect colors_along(tab, 50, 121, 0.25, 24).count(is_fiber) >= 3
  expect colors_along(tab, 30, 40, 2, 20).count(is_gray) >= 10
  sheet = color_at(tab, 139, 40)
  expect sheet.b > sheet.r > sheet.g
  beads_before = colors_along(tab, 42, 129, 2, 11).count(is_ion)

  wait(4s)
  develop(tab)
  row = colors_along(tab, 30, 70, 0.5, 80)
  expect row.any(is_gold) and row.any(is_red) and row.any(is_blue) and row.any(is_gray)
  expect 0 < colors_along(tab, 42, 129, 2, 11).count(is_ion) < beads_before
  expect colors_along(tab, layout.wire_y, 30, 0.25, 20).any(is_electron)

  // In a rest, the gold skins fade as the gray cores fill, and the wire goes dim.
  tab.click("Rest")
  wait(4s)
  develop(tab)
  rested = colors_along(tab, 30, 70, 0.5, 80)
  expect rested.count(is_gold) < row.count(is_gold) and rested.count(is_gray) < row.count(is_gray)
  expect not colors_along(tab, layout.wire_y, 30, 0.25, 20).any(is_electron)
}

test "a pore stays dark until a channel joins it to the separator" {
  set_time_limit(5m)
  tab = open_with_gpu()
  tab.click("Rush")
  load(tab, "Solid slab")
  tab.click("Channel")
  drag_along(tab, 40, 60, 90)
  wait(1s)
  develop(tab)
  sealed = color_at(tab, 75, 40)
  expect sealed.g < sealed.r < 35 and is_gray(color_at(tab, 75, 43))

  drag_along(tab, 40, 90, 124)
  wait(1s)
  develop(tab)
  expect is_teal(color_at(tab, 75, 40)) and not is_gray(color_at(tab, 75, 43))
}

test "ions glow in the liquid" {
  set_time_limit(5m)
  tab = open_with_gpu()
  load(tab, "Solid slab")
  develop(tab)
  expect colors_along(tab, 30, 120, 0.25, 30).any(is_ion)
}

test "metal grows out into the liquid in a rush, but not in a gentle charge" {
  set_time_limit(5m)
  tab = open_with_gpu()
  load(tab, "Solid slab")
  tab.click("Rush")
  wait(3s)
  develop(tab)
  expect List.filled_by(40, k => color_at(tab, 120.3, 20 + F32(k) * 0.4)).count(is_silver) >= 5

  load(tab, "Mixed grains")
  tab.click("Gentle")
  wait(3s)
  develop(tab)
  expect not List.filled_by(40, k => color_at(tab, 120.3, 20 + F32(k) * 0.4)).any(is_silver)
}

// The colors just off the slab's face.
fn along_the_face(tab: BrowserTab) -> List<TestColor> {
  develop(tab)
  List.filled_by(40, k => color_at(tab, 119.6, 20 + F32(k) * 0.4))
}

test "a drain leaves a brown crust where the whiskers were, until there's a new battery" {
  set_time_limit(5m)
  tab = open_with_gpu()
  expect tab.texts(css(".legend > span"))[1..] == ["Whiskers of metal", "Crust of dead lithium"]
  load(tab, "Solid slab")
  tab.click("Rush")
  wait(5s)
  rushed = along_the_face(tab)
  expect rushed.count(is_silver) >= 5 and rushed.count(is_brown) < 10

  tab.click("Drain")
  wait(1s)
  tab.click("Empty")
  drained = along_the_face(tab)
  expect drained.count(is_brown) > 35 and not drained.any(is_silver)
  tab.click("New battery")
  expect not along_the_face(tab).any(is_brown)
}

test "without a GPU, the page says so" {
  expect open_tab("/").is_visible("The picture needs a browser with WebGPU.")
}

// ## The frost

// The colors just outside the battery's top, bottom, left and right, where it's otherwise dark.
fn edges(tab: BrowserTab) -> List<List<TestColor>> {
  develop(tab)
  [
    colors_along(tab, -1.5, 20, 2, 20),
    colors_along(tab, 80.4, 20, 2, 20),
    List.filled_by(20, k => color_at(tab, -3.5, 20 + F32(k) * 2)),
    List.filled_by(20, k => color_at(tab, 153.5, 20 + F32(k) * 2)),
  ]
}

fn is_icy(c: TestColor) -> Bool { c.b > 80 and c.b > c.g > c.r }

test "every edge is frosty in the cold, and the frost has gone a second after a flip" {
  set_time_limit(5m)
  tab = open_with_gpu()
  bare = edges(tab)
  expect not bare.any(edge => edge.any(is_icy))
  tab.click("A cold day")
  wait(500ms)
  expect edges(tab).all(edge => edge.count(is_icy) >= 15)
  tab.click("A cold day")
  wait(800ms)
  expect not edges(tab).any(edge => edge.any(is_icy))
}

// A rush leaves the slab's face gold, and bands of red, blue and gray behind it, from top to
// bottom.
test "each color of graphite shows through the frost, two cells in from the edge" {
  set_time_limit(5m)
  tab = open_with_gpu()
  tab.click("A cold day")
  load(tab, "Solid slab")
  tab.click("Rush")
  wait(10s)
  develop(tab)
  for y in [F32(2), 78] {
    row = colors_along(tab, y, 106, 0.25, 52)
    expect row.any(is_gold) and row.any(is_red) and row.any(is_blue) and row.any(is_gray)
  }
}
