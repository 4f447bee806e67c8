// Where metal plates, and where it stops.
import shading { vec2 }
import ./battery { Battery }
import ./designs { Design }
import ./easel { Tool }
import ./grid
import ./helpers {
  after, battery_minute, graphite_and_metal, press, run_ticks, stroke, tick_battery,
}
import ./lab { Command, Lab }
import ./readings { Situation }
import ./stock { capacity }

test "rushing plates metal, and more of it near the separator" {
  battery = after(:mixed, [(60, 5 * battery_minute)]).battery
  var front = 0, back = 0
  for spot, cell in battery.lithium.cells {
    if grid.column_of(spot) >= 60 { front += cell.metal } else { back += cell.metal }
  }

  expect front > 10 * capacity and front > 5 * back
}

test "a gentle charge fills the grains and never plates" {
  set_time_limit(120s)
  var battery = Battery(Design.mixed.sketch())
  for _ in 0..55 {
    tick_battery(edit battery, battery_minute, rate: 10)
    expect battery.in_metal() == 0
  }

  expect battery.charge() > 0.8
}

test "plated metal doesn't count as charge" {
  battery = after(:mixed, [(60, 5 * battery_minute)]).battery
  in_graphite = battery.charge() * F64(battery.graphite_cells() * capacity)
  expect battery.in_metal() > capacity and (in_graphite - F64(battery.in_graphite())).abs() < 1
}

// ## At the limit

test "a slab that's left charging stops plating, and goes on filling" {
  set_time_limit(10m)
  var lab = after(:slab, [(10, 45 * battery_minute)])
  expect lab.battery.in_metal() < 142_800_000
  run_ticks(edit lab, battery_minute)
  expect lab.battery.in_metal() >= 142_800_000

  for tick in 46 * battery_minute..480 * battery_minute {
    lab.tick()
    expect lab.battery.in_metal() <= 143_000_000

    // The meter would say "flowing out".
    expect lab.readings().current > -0.05
    expect lab.readings().situation() == :held_back
    if tick >= 47 * battery_minute { expect lab.caption() == :held_back }
  }

  expect lab.readings().tally.graphite > 185_000_000
    and lab.readings().tally.cathode > 1_000_000_000
}

// A long patch in the middle of the slab, far from its face, with the largest brush.
fn Lab.draw_patch(edit self, tool: Tool) { @obey(stroke(tool, 6, vec2(20, 40), vec2(90, 40))) }

test "erasing graphite takes no metal away, and no more plates until there's graphite for it" {
  set_time_limit(5m)
  var lab = after(:slab, [(80, 60 * battery_minute)])
  (graphite, plated) = graphite_and_metal(lab.battery)
  lab.draw_patch(:channel)
  expect lab.battery.in_metal() == plated and lab.battery.graphite_cells() * 15_000 < 130_000_000

  for _ in 0..10 * battery_minute {
    before = lab.battery.in_metal()
    lab.tick()
    expect lab.battery.in_metal() <= before and lab.readings().situation() == :held_back
  }

  expect lab.battery.in_graphite() > graphite and lab.battery.in_metal() > 142_000_000

  // Once the graphite is back, the metal that has soaked in is made up again.
  lab.obey([:draw(:undo)])
  expect lab.battery.in_metal() < 142_800_000
  run_ticks(edit lab, battery_minute)
  expect lab.battery.in_metal() >= 142_800_000
}

test "the limit's caption gives way to a rest, a drain, or plating on more graphite" {
  set_time_limit(5m)
  var held = after(:slab, [(80, 0)])
  held.draw_patch(:channel)
  run_ticks(edit held, 45 * battery_minute)
  expect held.readings().situation() == :held_back

  for (command, next) in [
    (Command.set_rate(0), Situation.slipping),
    (:set_rate(-30), :dying),
    (:draw(:undo), :plating),
    (:set_rate(5), :held_back),
  ] {
    var lab = copy held
    lab.obey([command])
    run_ticks(edit lab, 12)
    expect lab.caption() == next
  }
}

test "the limit's caption gives way once the charger would have eased off anyway" {
  set_time_limit(5m)
  var lab = after(:slab, [(80, 5 * battery_minute)])

  // This leaves a thin wall, which has more metal than its limit, but not enough to make it full.
  for row in 0..=80 by 8 {
    lab.obey([press(:channel, 6, vec2(0, F32(row))), :draw(:drag(vec2(104, F32(row))))])
  }

  run_ticks(edit lab, battery_minute)
  expect lab.readings().situation() == :held_back
  while lab.readings().charge < 0.76 { lab.tick() }
  expect lab.battery.in_metal() > lab.battery.graphite_cells() * 15_000
  expect lab.readings().situation() == :throttled
}

// ## Below the limit

test "a rush that stays below the limit stores and plates just what it would with no limit" {
  set_time_limit(2m)
  mixed = after(:mixed, [(60, 8 * battery_minute)]).battery
  expect graphite_and_metal(mixed) == (396_124_290, 9_621_860)
  slab = after(:slab, [(80, 10 * battery_minute)]).battery
  expect graphite_and_metal(slab) == (29_837_812, 31_905_636)
}

test "the boulders stay below their limit in the hardest rush" {
  set_time_limit(5m)
  var lab = after(:boulders, [(80, 0)]), peak = 0
  for _ in 0..120 * battery_minute {
    lab.tick()
    peak = max(peak, lab.battery.in_metal())
    expect lab.readings().situation() != :held_back
  }

  expect 91_000_000 < peak < 92_000_000 and lab.battery.graphite_cells() * 15_000 == 121_200_000
}
