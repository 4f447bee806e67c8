// How a battery wears.
import shading { vec2 }
import ./battery { Battery }
import ./charger { Rate }
import ./designs { Design }
import ./helpers { after, erase_up_to, graphite_and_metal, press, run_ticks, second, taken_up }
import ./lab { Lab }
import ./readings { Readings, Situation, Tally }

// ## Dead lithium

test "a drain straight after a rush kills about half of the metal, for good" {
  set_time_limit(2m)
  var lab = after(:mixed, [(60, 8 * second)])
  rushed = copy lab.battery
  expect graphite_and_metal(rushed) == (396_124_290, 9_621_860) and rushed.in_dead() == 0

  run_ticks(edit lab, 3 * second, rate: -30)
  expect lab.battery.in_metal() == 0 and 4_700_000 <= lab.battery.in_dead() <= 4_810_930
  dead = lab.battery.lithium.cells.map(cell => cell.dead)
  for spot, cell in rushed.lithium.cells { expect dead[spot] <= cell.metal / 2 }

  run_ticks(edit lab, 10 * second, rate: 0)
  run_ticks(edit lab, 10 * second, rate: 10)
  expect lab.battery.lithium.cells.map(cell => cell.dead) == dead
}

fn dead_after(stages: [(Rate, Int)]) -> Int { after(:mixed, stages).battery.in_dead() }

test "metal that soaks in before the drain is saved" {
  set_time_limit(2m)
  rush = (Rate(60), 8 * second)
  drain = (Rate(-30), 3 * second)
  expect 3_000_000 <= dead_after([rush, (0, 5 * second), drain]) <= 3_220_000
  expect dead_after([rush, (0, 30 * second), drain]) == 0
  expect dead_after([(10, 20 * second), (-30, 20 * second)]) == 0
}

test "a plated slab gives up its metal before the lithium in its graphite" {
  set_time_limit(2m)
  var lab = after(:slab, [(80, 60 * second), (-30, 2 * second)])
  expect lab.battery.in_graphite() > 70_000_000 and lab.battery.in_metal() > 0
  run_ticks(edit lab, 2 * second, rate: -30)
  expect lab.battery.in_metal() == 0 and 71_000_000 <= lab.battery.in_dead() <= 71_500_000
}

// ## What clears it

fn worn() -> Lab { after(:mixed, [(60, 8 * second), (-30, 3 * second)]) }

fn Lab.dead_by_cell(self) -> List<Int> { @battery.lithium.cells.map(cell => cell.dead) }

const erase_the_front = press(:channel, 6, vec2(112, 40))

test "Empty leaves the dead lithium where it is, and it doesn't slow the next charge" {
  set_time_limit(2m)
  var lab = worn()
  dead = lab.dead_by_cell()
  lab.obey([:empty])
  expect lab.dead_by_cell() == dead and lab.readings.tally.dead == dead.sum()
  expect (lab.readings.tally.graphite, lab.readings.tally.metal) == (0, 0)
  expect (lab.readings.gauge, lab.readings.charge) == (0, 0)

  run_ticks(edit lab, 8 * second, rate: 60)
  expect graphite_and_metal(lab.battery) == (396_124_290, 9_621_860)
}

test "erasing sends a cell's dead lithium to the cathode, and Undo doesn't bring it back" {
  set_time_limit(2m)
  var lab = worn()
  lab.obey([:empty])
  (before, had) = (copy lab.battery.lithium, lab.readings.tally.dead)
  lab.obey([erase_the_front])

  var erased = 0, held = 0
  for spot, cell in lab.battery.lithium.cells {
    if cell.material == before.cells[spot].material { continue }
    erased += 1
    held += before.cells[spot].dead
  }

  expect held > 0 and lab.readings.tally.dead == had - held
  expect lab.readings.tally.cathode == before.cathode + held - erased * 80_000
  lab.obey([:draw(:undo)])
  expect lab.easel.sketch == Design.mixed.sketch() and lab.readings.tally.dead == had - held
}

test "a stroke and Empty in one frame come to the same in either order" {
  set_time_limit(2m)
  var first = worn()
  var second_way = copy first
  first.obey([erase_the_front, :empty])
  second_way.obey([:empty, erase_the_front])
  expect first.battery.in_dead() > 0 and first.battery.lithium == second_way.battery.lithium
}

test "New battery, an electrode and a pit stop each clear the dead lithium" {
  set_time_limit(2m)
  var lab = worn()
  lab.obey([each(:new_battery, :load(:mixed), :start_pit_stop)])
  expect lab.battery.lithium == Battery(Design.mixed.sketch()).lithium
  expect lab.readings.tally.dead == 0
}

test "a pit stop after a harmful drain scores what it always did" {
  set_time_limit(2m)
  var lab = worn()
  lab.obey([:set_rate(30), :start_pit_stop])
  while lab.mode is :pit_stop(_) { lab.tick() }
  expect lab.best_score == 334
}

test "the demo starts on a worn battery as it is, and its next electrode is new" {
  set_time_limit(2m)
  var lab = Lab()
  run_ticks(edit lab, 8 * second, rate: 60)
  run_ticks(edit lab, 3 * second, rate: -30)
  lab.obey([:start_demo])
  run_ticks(edit lab, 66 * second)
  expect lab.battery.in_dead() >= 4_700_000
  lab.tick()
  expect lab.battery.in_dead() == 0
}

// ## Health

test "Health goes by the graphite as it's drawn now, and follows a stroke at once" {
  set_time_limit(2m)
  var lab = after(:slab, [(80, 60 * second), (-30, 4 * second)])
  expect lab.readings.health() == 925

  // The dead lithium is all on the slab's face, which is the last thing to be erased.
  erase_up_to(edit lab, 59)
  expect lab.battery.graphite_cells() == 54 * 80 and lab.readings.health() == 835
  erase_up_to(edit lab, 109)
  expect lab.battery.in_dead() > lab.battery.graphite_cells() * 100_000
    and lab.readings.health() == 0
  erase_up_to(edit lab, 120)
  expect lab.battery.graphite_cells() == 0 and lab.readings.health() == 1000
}

// ## A full battery

test "boulders in the hardest rush are full in the 113th second, and then take no more" {
  set_time_limit(5m)
  var lab = after(:boulders, [(80, 112 * second)])
  expect taken_up(lab.battery) < 808_000_000 and lab.caption.situation != :full
  run_ticks(edit lab, second, rate: 80)
  at_full = taken_up(lab.battery)
  expect 808_000_000 <= at_full < 808_100_000 and lab.battery.in_dead() == 0
  expect 89_000_000 < lab.battery.in_metal() < 91_000_000

  var resting = copy lab.battery
  for _ in 0..5 * second {
    lab.tick()
    resting.tick(0, :warm)
    expect lab.battery.lithium == resting.lithium and taken_up(lab.battery) == at_full
  }

  expect lab.caption.situation == :full and lab.readings.current == 0
}

// A thin wall with far more metal than it could hold, and a gap that leads to a new, empty grain.
fn overfull() -> Lab {
  var lab = after(:slab, [(80, 40 * second)])
  erase_up_to(edit lab, 109)
  lab.obey([press(:channel, 6, vec2(118, 40))])
  lab.obey([press(:grain, 3, vec2(100, 40))])
  lab
}

test "no rate adds to a full battery, though its emptier cells still draw on the others" {
  set_time_limit(5m)
  var battery = overfull().battery
  rate = each(Rate(80), 5, 0, -1, -5, -20)
  for _ in 0..20 {
    before = taken_up(battery)
    expect before > battery.could_hold()
    battery.tick(rate, :warm)
    expect battery.arrivals.any(arrived => arrived > 0)
    expect taken_up(battery) <= before and (taken_up(battery) < before) == (rate < 0)
  }
}

test "a full battery drains at the rate that's asked for, and its metal dies as usual" {
  set_time_limit(2m)
  var lab = overfull()
  run_ticks(edit lab, second, rate: -20)
  expect taken_up(lab.battery) > lab.battery.could_hold()
  expect -2.02 < lab.readings.current < -1.98 and lab.caption.situation == :dying
}

// The caption for a charge, when all but this much of a full battery's lithium is in its graphite.
fn when_full(dead: Int) -> Situation {
  tally = Tally { cathode: 0, liquid: 0, graphite: 1_000_000 - dead, metal: 0, dead }
  Readings {
    rate: 10,
    tally,
    could_hold: 1_000_000,
    is_plating: true,
    is_held_back: true,
  }.situation()
}

expect [0, 499, 501].map(when_full) == [:full, :full, :full_and_worn]
