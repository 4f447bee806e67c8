// The ledger's figures.
import test_tabs { open_tab, wait }
import ./helpers { Ledger, gauge, headline, ledger, really_inside }

with test_tabs

test "the ledger has the liquid's lithium before the first frame" {
  expect ledger(open_tab("/")) == Ledger {
    graphite: 0,
    metal: 0,
    liquid: 283_280_000,
    cathode: 1_216_720_000,
    dead: 0,
    total: 1_500_000_000,
  }
}

test "the ledger's rows add up to the same total as the lithium moves" {
  set_time_limit(2m)
  tab = open_tab("/")
  tab.click("Rush")
  wait(5s)
  Ledger { graphite, metal, liquid, cathode, dead, total } = ledger(tab)
  expect 0 < metal < liquid < graphite < cathode
  expect graphite + metal + liquid + cathode == total == 1_500_000_000 and dead == 0
}

test "in a rest the ledger's graphite stands still, while the gauge slips" {
  set_time_limit(2m)
  tab = open_tab("/")
  tab.click("Gentle")
  wait(3s)
  tab.click("Rest")
  wait(200ms)
  (graphite, says, inside) = (ledger(tab).graphite, gauge(tab), really_inside(tab))
  for _ in 0..8 {
    wait(500ms)
    expect ledger(tab).graphite == graphite
      and ledger(tab).metal == 0
      and really_inside(tab) == inside
    expect tab.is_visible("No current")
  }

  expect graphite > 30_000_000 and gauge(tab) < says - 2
}

test "on a fast screen, emptying doesn't flash a ledger with no liquid, or the caption for a rest" {
  set_time_limit(2m)
  tab = open_tab("/")
  tab.set_frame_rate(144)
  tab.click("Rush")
  wait(100ms)
  for _ in 0..5 {
    tab.click("Empty")
    wait(7ms)
    expect ledger(tab).liquid > 280_000_000 and headline(tab) == "Only the skins are filling"
  }
}
