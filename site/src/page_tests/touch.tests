// The sliders under a finger, on a phone's screen.
import test_tabs { BrowserTab, css, wait }
import ./helpers { open_page }

with test_tabs

fn top_of_page(tab: BrowserTab) -> F64 { tab.bounding_box(css("main")).y }

fn swipe_up_from_rate(tab: BrowserTab) {
  tab.scroll_by(css("html"), 0, -2000)
  wait(100ms)
  tab.finger_down("Charging rate", 50, 10)
  wait(100ms)
  tab.finger_move("Charging rate", 50, -190)
  tab.finger_up()
  wait(100ms)
  expect top_of_page(tab) < -100
}

test "a swipe that starts on the rate's slider scrolls the page, and a wear test carries on" {
  set_time_limit(10m)
  tab = open_page(is_phone: true)
  tab.click("Rush")
  tab.click("Start the wear test")
  wait(2200ms)
  swipe_up_from_rate(tab)
  expect tab.value("Charging rate") == "60" and tab.is_visible("6.0C, a fill in 10 min")
  wait(63s)
  expect tab.texts(css(".wear li > *")) == ["Mixed grains, 6.0C", "435 million, Health 95.8%"]
}

test "the demo and a pit stop carry on through that swipe too" {
  set_time_limit(2m)
  tab = open_page(is_phone: true)
  swipe_up_from_rate(tab)
  expect tab.is_checked("Let the demo drive") and tab.value("Charging rate") == "60"

  tab.type("Charging rate", "30")
  tab.click("Start")
  swipe_up_from_rate(tab)
  wait(10s)
  expect tab.has_text(css(".challenge p"), "A clean stop, with 334 million stored.")
}

test "a tap sets the rate, and a sideways drag sets it before the finger lifts" {
  set_time_limit(2m)
  tab = open_page(is_phone: true)
  tab.finger_down("Charging rate", 50, 10)
  tab.finger_up()
  wait(100ms)
  expect tab.is_visible("2.5C, a drain in 24 min") and tab.value("Charging rate") == "-25"
  expect not tab.is_checked("Let the demo drive")

  tab.click("Rest")
  tab.finger_down("Charging rate", 50, 10)
  tab.finger_move("Charging rate", tab.bounding_box("Charging rate").width - 1, 10)
  wait(100ms)
  expect tab.is_visible("8.0C, a fill in 8 min")
  tab.finger_up()
  wait(100ms)
  expect tab.value("Charging rate") == "80"
}

// Where a finger goes, in pixels from where it landed. The browser scrolls for each of these.
const swipes: List<List<(F64, F64)>> = [
  [(0, -120)],
  [(0, 120)],
  [(50, -120)],
  [(-60, -64)],
  [(-13, 0), (-13, -120)],
  [(5, -40), (70, -50)],
  [(0, -120), (0, -30), (70, -30)],
]

fn settings(tab: BrowserTab) -> List<Text> {
  sliders = ["Charging rate", "Size"].map(slider => tab.value(slider))
  sliders + tab.texts(css(".asked")) + ["{tab.is_checked("Let the demo drive")}"]
}

test "however a finger scrolls the page, and whichever slider it lands on, nothing is set" {
  set_time_limit(5m)
  tab = open_page(is_phone: true)
  expect tab.count(css("[type=range]")) == 2
  (slider, x) = each(("Charging rate", 70.0), ("Charging rate", 250.0), ("Size", 85.0))
  before = settings(tab)
  for swipe in swipes {
    tab.scroll_by(css("html"), 0, -2000)
    tab.scroll_by(css("html"), 0, 200)
    wait(100ms)
    (box, top) = (tab.bounding_box(slider), top_of_page(tab))
    tab.finger_down(slider, x, 10)
    wait(100ms)
    expect settings(tab) == before

    // The slider moves with the page, so the finger is placed by the window.
    for (right, down) in swipe {
      now = tab.bounding_box(slider)
      tab.finger_move(slider, x + right, 10 + down + box.y - now.y)
    }

    tab.finger_up()
    wait(100ms)
    expect top_of_page(tab) != top and settings(tab) == before
  }
}

test "a finger still sets the brush's size" {
  set_time_limit(2m)
  tab = open_page(is_phone: true)
  tab.finger_down("Size", 2, 10)
  tab.finger_up()
  expect tab.value("Size") == "1"
}

test "the mouse and the keys set the rate at once, even after a touch that came to nothing" {
  set_time_limit(2m)
  tab = open_page(is_phone: true)
  if each(true, false) {
    swipe_up_from_rate(tab)
  } else {
    tab.finger_down("Charging rate", 50, 10)
    tab.cancel_touch()
  }

  expect tab.value("Charging rate") == "60"
  tab.press_in("Charging rate", "left")
  expect tab.is_visible("5.5C, a fill in 11 min")

  tab.point_at("Charging rate", 50, 10)
  tab.pointer_down()
  expect tab.is_visible("2.5C, a drain in 24 min")
  tab.point_at("Charging rate", tab.bounding_box("Charging rate").width - 1, 60)
  expect tab.is_visible("8.0C, a fill in 8 min")
  tab.pointer_up()
  tab.point_at("Charging rate", 50, 10)
  expect tab.is_visible("8.0C, a fill in 8 min")
}
