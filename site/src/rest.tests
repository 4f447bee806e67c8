// What a rest may change, and what it may not. Every battery here starts from empty.
import shading { vec2 }
import ./battery { Battery }
import ./designs { Design }
import ./grid
import ./helpers { add_grain, after, battery_minute, stored, tick_battery }
import ./readings { percent }

// Checks at every tick that no metal plates, and that the graphite gains just what the metal loses.
fn Battery.rest(edit self, ticks: Int) {
  var metal = @in_metal()
  at_first = stored(self)
  for _ in 0..ticks {
    @tick(0, :warm)
    before = replace(edit metal, @in_metal())
    expect metal <= before
    expect stored(self) == at_first
  }
}

test "in a long rest after a gentle charge, only the gauge moves" {
  set_time_limit(5m)
  var battery = after(:mixed, [(10, 20 * battery_minute)]).battery
  expect battery.in_metal() == 0 and percent(battery.charge()) == 33 and battery.gauge() > 0.4
  battery.rest(240 * battery_minute)
  expect percent(battery.charge()) == 33 and (battery.gauge() - battery.charge()).abs() < 0.02
}

test "a nearly empty battery gains nothing in a long rest" {
  set_time_limit(5m)
  var battery = after(:mixed, [(10, 3 * battery_minute)]).battery
  expect battery.in_metal() == 0 and 33_350_000 < battery.in_graphite() < 33_450_000
  battery.rest(240 * battery_minute)
}

test "in a rest after a rush, the graphite gains exactly the metal that soaks in" {
  set_time_limit(5m)
  var battery = after(:mixed, [(60, 8 * battery_minute)]).battery
  (graphite, metal, gauge) = (battery.in_graphite(), battery.in_metal(), battery.gauge())
  expect metal > 9_000_000
  battery.rest(10 * battery_minute)
  expect battery.gauge() < gauge - 0.2
  battery.rest(110 * battery_minute)
  expect battery.in_metal() == 0 and battery.in_graphite() == graphite + metal
}

test "after a hard drain the gauge bounces back up" {
  var battery = after(:mixed, [(30, 10 * battery_minute)]).battery
  tick_battery(edit battery, 5 * battery_minute, rate: -40)
  drained = battery.gauge()
  expect battery.current() < 0
  tick_battery(edit battery, 4 * battery_minute, rate: 0)
  expect battery.gauge() > drained + 0.03
}

test "in a rest after a drain, the gauge rebounds with no more lithium inside" {
  set_time_limit(5m)
  var battery = after(:mixed, [(30, 10 * battery_minute)]).battery
  tick_battery(edit battery, 5 * battery_minute, rate: -40)
  drained = battery.gauge()
  battery.rest(4 * battery_minute)
  expect battery.gauge() > drained + 0.03
  battery.rest(56 * battery_minute)
}

// What each cell of graphite holds, in a range of columns.
fn Battery.graphite_between(self, left: Int, right: Int) -> List<Int> {
  var amounts = List<Int>()
  for spot, cell in @lithium.cells {
    if cell.material == :graphite and left <= grid.column_of(spot) < right {
      amounts.push(cell.lithium)
    }
  }

  amounts
}

test "a grain that's drawn in a rest fills with exactly what the first one loses" {
  set_time_limit(5m)
  var shape = Design.blank.sketch()
  add_grain(edit shape, [vec2(90, 40), vec2(90, 40)], 9)
  var battery = Battery(shape)
  tick_battery(edit battery, 30 * battery_minute, rate: 10)
  in_first = battery.in_graphite()
  battery.rest(battery_minute)

  add_grain(edit shape, [vec2(30, 40), vec2(30, 40)], 9)
  battery.reshape(shape)
  battery.rest(120 * battery_minute)
  (first, second) = (battery.graphite_between(60, 120), battery.graphite_between(0, 60))
  expect second.sum() > second.size * 15_000 and second.sum() == in_first - first.sum()
}

test "a plated slab keeps its lithium in a rest" {
  set_time_limit(5m)
  var battery = after(:slab, [(80, 10 * battery_minute)]).battery
  expect battery.in_metal() > 0
  battery.rest(60 * battery_minute)
}
