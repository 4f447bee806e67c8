// The meter on the wire, which shows the current.
import test_tabs { wait }
import ./helpers { drag_along, ledger, load, meter, open_page, run_at }

with test_tabs

test "a slab at its limit of metal takes a trickle" {
  set_time_limit(5m)
  tab = open_page()
  load(tab, "Solid slab")
  run_at(tab, 80, 55s)
  var shown = List<Text>()
  for _ in 0..50 {
    wait(100ms)
    shown.push(meter(tab))
  }

  expect shown.count(text => text == "A trickle") > 25 and not shown.has("No current")
}

test "a drain that has all but run out is a trickle too" {
  set_time_limit(2m)
  tab = open_page()
  load(tab, "Solid slab")
  run_at(tab, 5, 500ms)
  tab.click("Drain")
  wait(3s)
  expect meter(tab) == "A trickle"
  tab.click("Rest")
  wait(200ms)
  expect meter(tab) == "No current"
}

test "the meter holds a cold drain's rate after a grain is drawn across full ones" {
  set_time_limit(10m)
  tab = open_page()
  load(tab, "Fine powder")
  run_at(tab, 10, 60s)
  tab.click("A cold day")
  run_at(tab, -5, 500ms)
  drag_along(tab, 40.5, 0.5, 119.5)
  for _ in 0..20 {
    wait(100ms)
    expect meter(tab) is "0.4C flowing out" | "0.5C flowing out" and ledger(tab).metal == 0
  }
}
