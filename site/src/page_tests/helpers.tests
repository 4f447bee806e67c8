// Helpers for the tests that open the page, draw on it and look at it.
import shading { vec2 }
import test_tabs { BrowserTab, TestColor, css, open_blank_tab, wait }
import ../picture/layout

// This is the page that a tab opens. Without the import, stet reports it as untested.
import ../app

// Opens the page at a frame rate that's cheap enough for a long wait.
pub fn open_page(is_phone: Bool = false) -> BrowserTab {
  tab = open_blank_tab()
  if is_phone {
    tab.add_touch_screen()
    tab.resize(360, 740)
  }

  // With any fewer frames, the battery would fall behind the clock.
  tab.set_frame_rate(20)
  tab.visit("/")
  wait(200ms)
  tab
}

// Sets the dial, in tenths of C, and waits.
pub fn run_at(tab: BrowserTab, rate: Int, time: Duration) {
  tab.type("Charging rate", "{rate}")
  wait(time)
}

pub fn open_with_gpu() -> BrowserTab {
  tab = open_blank_tab()
  tab.add_gpu()
  tab.resize(800, 600)
  tab.set_frame_rate(15)
  tab.visit("/")
  tab.set_gpu_drawing(false)
  tab
}

// The test's GPU is slow, so it only draws when there's something to look at.
pub fn develop(tab: BrowserTab) {
  tab.set_gpu_drawing(true)
  wait(140ms)
  tab.set_gpu_drawing(false)
}

// A place in the battery, in pixels from the canvas's corner.
pub fn pixel_of(tab: BrowserTab, x: F32, y: F32) -> (F64, F64) {
  box = tab.bounding_box(css("canvas"))
  uv = (vec2(x, y) - layout.camera.top_left) / layout.camera.size
  (F64(uv.x) * box.width, F64(uv.y) * box.height)
}

pub fn color_at(tab: BrowserTab, x: F32, y: F32) -> TestColor {
  (across, down) = pixel_of(tab, x, y)
  tab.color_at(css("canvas"), across, down)
}

// The colors along a row, a step apart.
pub fn colors_along(tab: BrowserTab, y: F32, from: F32, step: F32, count: Size) -> List<TestColor> {
  List.filled_by(count, k => color_at(tab, from + F32(k) * step, y))
}

pub fn is_gray(c: TestColor) -> Bool {
  55 < c.g < 120 and (c.r - c.g).abs() < 15 and c.b - c.g < 25
}

pub fn is_blue(c: TestColor) -> Bool { c.b > 140 and c.b > c.r + 60 and c.b > c.g + 50 }
pub fn is_red(c: TestColor) -> Bool { c.r > 140 and c.r > c.g + 80 and c.g < 100 and c.b < 110 }
pub fn is_gold(c: TestColor) -> Bool { c.r > 170 and c.g > 115 and c.r > c.b + 90 }
pub fn is_teal(c: TestColor) -> Bool { c.g > c.r + 15 and c.b > c.r + 15 and c.b < c.g + 25 }
pub fn is_silver(c: TestColor) -> Bool { c.r > 150 and c.r <= c.g <= c.b < c.r + 30 }
pub fn is_brown(c: TestColor) -> Bool { 80 < c.r < 170 and c.r > c.g + 15 and c.g > c.b + 15 }
pub fn is_fiber(c: TestColor) -> Bool { c.r > 40 and c.g < c.r + 35 }
pub fn is_electron(c: TestColor) -> Bool { c.r > 235 and c.g > 215 }
pub fn is_ion(c: TestColor) -> Bool { c.g > 150 and c.g > c.r + 20 and c.b > c.r + 15 }

fn number_in(text: Str) -> Int {
  text.replace(",", "").replace("%", "").to_int() else panic("{text} isn't a number.")
}

pub fn gauge(tab: BrowserTab) -> Int { number_in(tab.texts(css(".says strong")).join(" ")) }

pub fn really_inside(tab: BrowserTab) -> Int {
  number_in(tab.texts(css(".inside strong")).join(" "))
}

pub data Ledger { graphite: Int, metal: Int, liquid: Int, cathode: Int, dead: Int, total: Int }

pub fn ledger(tab: BrowserTab) -> Ledger {
  expect tab.texts(css(".ledger dt"))
    == ["Graphite", "Plated metal", "Liquid", "Cathode", "Dead lithium", "All units"]
  [graphite, metal, liquid, cathode, dead, total] =
    tab.texts(css(".ledger dd")).map(number_in) else panic("The ledger has six figures.")
  Ledger { graphite, metal, liquid, cathode, dead, total }
}

pub fn Ledger.stored(self) -> Int { @graphite + @metal }

pub fn headline(tab: BrowserTab) -> Text { tab.texts(css(".narrator h2")).join("") }

pub fn point_at(tab: BrowserTab, x: F32, y: F32) {
  (across, down) = pixel_of(tab, x, y)
  tab.point_at(css("canvas"), across, down)
}

pub fn drag_along(tab: BrowserTab, y: F32, from: F32, to: F32) {
  point_at(tab, from, y)
  tab.pointer_down()
  point_at(tab, to, y)
  tab.pointer_up()
}

pub fn load(tab: BrowserTab, design: Str) {
  tab.click("Electrodes")
  tab.click(design)
}

pub fn meter(tab: BrowserTab) -> Text { tab.texts(css(".on-wire")).join("") }

pub fn health_shown(tab: BrowserTab) -> Text { tab.texts(css(".health")).join("") }
