// The gauge, its slip, Really inside and Health.
import test_tabs { BrowserTab, css, open_tab, wait }
import ./helpers {
  drag_along, gauge, headline, health_shown, ledger, load, open_page, really_inside, run_at,
}

with test_tabs

test "the gauge runs ahead in a rush, and slips back in a rest" {
  set_time_limit(2m)
  tab = open_tab("/")
  tab.click("Rush")
  wait(2s)
  expect tab.is_visible("6.0C, a fill in 10 min") and tab.is_visible("6.0C flowing in")
  expect 19 <= really_inside(tab) <= 21
  wait(3s)
  (rushed, stored) = (gauge(tab), really_inside(tab))
  expect rushed > stored + 35
  expect headline(tab) == "Metal is plating"

  run_at(tab, 0, 4s)
  (rested, still_stored) = (gauge(tab), really_inside(tab))
  expect rested < rushed - 15 and stored <= still_stored <= stored + 1
  expect tab.texts(css(".slip")) == ["▼ {rushed - rested} at rest"]
  expect tab.is_visible("No current") and headline(tab) == "The gauge is slipping back"

  tab.click("Drain")
  wait(500ms)
  expect tab.is_visible("3.0C flowing out") and headline(tab) == "Lithium is dying"
  wait(1s)
  expect tab.is_visible("3.0C flowing out") and headline(tab) == "Running a lamp"
}

// This is README.md's example.
test "a rush takes the gauge to 93%, and a rest takes 25 points off it" {
  set_time_limit(2m)
  tab = open_page()
  tab.click("Rush")
  load(tab, "Mixed grains")
  wait(8s)
  expect (gauge(tab), really_inside(tab)) == (93, 59) and headline(tab) == "Metal is plating"
  tab.click("Rest")
  wait(10s)
  expect (gauge(tab), really_inside(tab)) == (68, 60)
  expect tab.texts(css(".slip")) == ["▼ 25 at rest"]
}

test "after a drain, the gauge is said to be creeping up" {
  set_time_limit(2m)
  tab = open_page()
  load(tab, "Mixed grains")
  run_at(tab, 30, 10s)
  run_at(tab, -30, 3s)
  run_at(tab, 0, 2s)
  expect tab.texts(css(".slip")) == ["▲ 8 at rest"] and headline(tab) == "The gauge is creeping up"
}

fn hatched_to(tab: BrowserTab) -> F64 {
  style = tab.attribute(css(".ghost-level"), "style") else panic("no hatching")
  style.replace("width: ", "").replace("%;", "").to_float() else panic("no width")
}

test "a channel that's cut in a rest starts the count and the hatching afresh, and so does Undo" {
  set_time_limit(5m)
  tab = open_page()
  load(tab, "Solid slab")
  run_at(tab, 60, 8s)
  run_at(tab, 0, 1s)
  expect gauge(tab) == 84 and tab.texts(css(".slip")) == ["▼ 11 at rest"]
  tab.click("Channel")
  drag_along(tab, 40.5, 124, 12)
  wait(200ms)
  expect 22 <= gauge(tab) <= 23 and (hatched_to(tab) - 23).abs() < 1
  expect tab.texts(css(".slip")).join("") is "" | "▼ 1 at rest"
  wait(10s)
  expect tab.texts(css(".slip")).join("") is "▼ 2 at rest" | "▼ 3 at rest"

  tab.click("Undo")
  wait(100ms)
  expect tab.texts(css(".slip")).join("") == "" and (hatched_to(tab) - F64(gauge(tab))).abs() < 1
}

test "a drain after a rush costs Health, which Empty doesn't give back and New battery does" {
  set_time_limit(5m)
  tab = open_page()
  load(tab, "Mixed grains")
  run_at(tab, 60, 8s)
  expect health_shown(tab) == "Health 100.0%"
    and tab.attribute(css(".lost"), "style") == "width: 0%;"
  tab.click("Drain")
  wait(200ms)
  expect headline(tab) == "Lithium is dying" and tab.has_text(css(".narrator p"), "snap off")
  wait(2800ms)
  expect headline(tab) == "Running a lamp"
  drained = ledger(tab)
  expect drained.metal == 0 and 4_700_000 <= drained.dead <= 4_810_930
  expect drained.graphite + drained.liquid + drained.cathode + drained.dead == 1_500_000_000
  expect drained.total == 1_500_000_000
  expect health_shown(tab) == "Health 99.3%"
    and tab.attribute(css(".lost"), "style") == "width: 0.7%;"

  tab.click("Empty")
  wait(200ms)
  emptied = ledger(tab)
  expect (emptied.graphite, emptied.metal, emptied.dead) == (0, 0, drained.dead)
  expect health_shown(tab) == "Health 99.3%"
  tab.click("New battery")
  wait(200ms)
  expect ledger(tab).dead == 0 and health_shown(tab) == "Health 100.0%"
}
