// The switches for the demo and for a cold day.
import test_tabs { open_tab, wait }
import ./helpers { load, open_page, run_at }

with test_tabs

test "the demo drives until the rate is set by hand, and can be asked to drive again" {
  set_time_limit(2m)
  tab = open_tab("/")
  wait(200ms)
  expect tab.is_checked("Let the demo drive") and tab.value("Charging rate") == "60"
  run_at(tab, 25, 200ms)
  expect not tab.is_checked("Let the demo drive") and tab.is_visible("2.5C, a fill in 24 min")
  tab.click("Let the demo drive")
  wait(200ms)
  expect tab.is_checked("Let the demo drive") and tab.value("Charging rate") == "60"
}

test "switching the demo off leaves the dial where the demo had it" {
  set_time_limit(2m)
  tab = open_page()
  wait(2300ms)
  tab.click("Let the demo drive")
  wait(10s)
  expect not tab.is_checked("Let the demo drive") and tab.is_visible("6.0C, a fill in 10 min")
}

test "a cold day starts off, and outlasts the demo, Empty, New battery and a change of electrode" {
  set_time_limit(2m)
  tab = open_page()
  wait(1300ms)
  expect not tab.is_checked("A cold day")
  tab.click("A cold day")
  expect tab.is_checked("A cold day")
  wait(200ms)
  expect tab.is_checked("Let the demo drive")

  for button in ["Empty", "New battery"] {
    tab.click(button)
    wait(200ms)
  }

  load(tab, "Fine powder")
  wait(200ms)
  expect tab.is_checked("A cold day") and tab.is_checked("Let the demo drive")
}
