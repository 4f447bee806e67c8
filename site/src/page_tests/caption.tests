// What the caption says.
import test_tabs { css, open_tab, wait }
import ./helpers { gauge, headline, ledger, load, meter, open_page, really_inside, run_at }

with test_tabs

test "the caption answers Rest and Drain at once, but otherwise stays up for a second" {
  set_time_limit(2m)
  tab = open_tab("/")
  tab.click("Rush")
  wait(3s)
  tab.click("Rest")
  wait(200ms)
  expect headline(tab) == "The gauge is slipping back"
  wait(300ms)
  tab.click("Drain")
  wait(200ms)
  expect headline(tab) == "Running a lamp"

  // At this rate, the slab's gauge is well ahead in a third of a second, and metal plates after
  // one.
  load(tab, "Solid slab")
  run_at(tab, 5, 200ms)
  expect headline(tab) == "Charging gently"
  wait(800ms)
  expect headline(tab) == "Charging gently" and gauge(tab) - really_inside(tab) > 25
  wait(2s)
  expect headline(tab) == "Metal is plating"
}

test "the page says when the charger has cut back, and a rest then keeps what's stored" {
  set_time_limit(5m)
  tab = open_tab("/")
  tab.set_frame_rate(15)
  load(tab, "Solid slab")
  run_at(tab, 80, 60s)
  expect headline(tab) == "Too much metal has plated"
  expect tab.has_text(css(".narrator p"), "the charger has cut back")
  expect 142_790_000 < ledger(tab).metal < 143_000_000

  tab.click("Rest")
  wait(200ms)
  expect headline(tab) == "The gauge is slipping back"
  stored = ledger(tab).stored()
  wait(2s)
  expect ledger(tab).stored() == stored
}

test "the page says when the battery is full, and only blames dead lithium if there's some" {
  set_time_limit(10m)
  tab = open_page()
  load(tab, "Boulders")
  run_at(tab, 80, 115s)
  expect headline(tab) == "The battery is full" and meter(tab) == "No current"
  expect not tab.has_text(css(".narrator"), "Dead lithium")

  tab.click("Drain")
  wait(100ms)
  tab.click("Rush")
  wait(8s)
  expect headline(tab) == "The battery is full too soon" and meter(tab) == "No current"
  expect tab.has_text(css(".narrator"), "Dead lithium")
}

test "a drain of a new battery says that it's empty, unless there's no graphite" {
  set_time_limit(2m)
  tab = open_tab("/")
  tab.click("Drain")
  load(tab, "Mixed grains")
  wait(200ms)
  expect headline(tab) == "The battery is empty" and tab.is_visible("No current")
  tab.click("Gentle")
  wait(200ms)
  expect headline(tab) == "Charging gently"

  tab.click("Drain")
  load(tab, "Blank")
  wait(200ms)
  expect headline(tab) == "There's no graphite yet"
}

test "a cold rush blames the cold, until the switch is flipped off" {
  set_time_limit(2m)
  tab = open_page()
  tab.click("A cold day")
  tab.click("Rush")
  tab.click("New battery")
  wait(8s)
  expect headline(tab) == "The cold is plating metal" and tab.count(css(".narrator.alarm")) == 1
  metal = ledger(tab).metal
  expect 61_000_000 < metal < 64_000_000

  tab.click("A cold day")
  wait(200ms)
  expect not tab.is_checked("A cold day") and not tab.has_text(css(".narrator"), "cold")
  expect tab.value("Charging rate") == "60" and ledger(tab).metal >= metal
}
