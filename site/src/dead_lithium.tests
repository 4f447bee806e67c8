// How lithium dies, and what clears it.
import shading { vec2 }
import ./battery { Battery }
import ./charger { Rate }
import ./designs { Design }
import ./helpers {
  after, battery_minute, graphite_and_metal, press, run_ticks, second, tick_battery,
}
import ./lab { Lab }
import ./stock { capacity }

test "a drain straight after a rush kills about half of the metal, for good" {
  set_time_limit(2m)
  var lab = after(:mixed, [(60, 8 * second)])
  rushed = copy lab.battery
  expect graphite_and_metal(rushed) == (396_124_290, 9_621_860) and rushed.in_dead() == 0

  run_ticks(edit lab, 3 * second, rate: -30)
  expect lab.battery.in_metal() == 0 and 4_700_000 <= lab.battery.in_dead() <= 4_810_930
  dead = lab.battery.lithium.cells.map(cell => cell.dead)
  for spot, cell in rushed.lithium.cells { expect dead[spot] <= cell.metal / 2 }

  run_ticks(edit lab, 10 * second, rate: 0)
  run_ticks(edit lab, 10 * second, rate: 10)
  expect lab.battery.lithium.cells.map(cell => cell.dead) == dead
}

fn dead_after(stages: [(Rate, Int)]) -> Int { after(:mixed, stages).battery.in_dead() }

test "metal that soaks in before the drain is saved" {
  set_time_limit(2m)
  rush = (Rate(60), 8 * second)
  drain = (Rate(-30), 3 * second)
  expect 3_000_000 <= dead_after([rush, (0, 5 * second), drain]) <= 3_220_000
  expect dead_after([rush, (0, 30 * second), drain]) == 0
  expect dead_after([(10, 20 * second), (-30, 20 * second)]) == 0
}

test "a drain takes the metal away" {
  var battery = after(:mixed, [(60, 8 * battery_minute)]).battery
  expect battery.in_metal() > 10 * capacity
  tick_battery(edit battery, 15 * battery_minute, rate: -30)
  expect battery.in_metal() == 0
}

test "a plated slab gives up its metal before the lithium in its graphite" {
  set_time_limit(2m)
  var lab = after(:slab, [(80, 60 * second), (-30, 2 * second)])
  expect lab.battery.in_graphite() > 70_000_000 and lab.battery.in_metal() > 0
  run_ticks(edit lab, 2 * second, rate: -30)
  expect lab.battery.in_metal() == 0 and 71_000_000 <= lab.battery.in_dead() <= 71_500_000
}

// ## What clears it

fn worn() -> Lab { after(:mixed, [(60, 8 * second), (-30, 3 * second)]) }

fn Lab.dead_by_cell(self) -> List<Int> { @battery.lithium.cells.map(cell => cell.dead) }

const erase_the_front = press(:channel, 6, vec2(112, 40))

test "Empty leaves the dead lithium where it is, and it doesn't slow the next charge" {
  set_time_limit(2m)
  var lab = worn()
  dead = lab.dead_by_cell()
  lab.obey([:empty])
  expect lab.dead_by_cell() == dead and lab.readings().tally.dead == dead.sum()
  expect (lab.readings().tally.graphite, lab.readings().tally.metal) == (0, 0)
  expect (lab.readings().gauge, lab.readings().charge) == (0, 0)

  run_ticks(edit lab, 8 * second, rate: 60)
  expect graphite_and_metal(lab.battery) == (396_124_290, 9_621_860)
}

test "erasing sends a cell's dead lithium to the cathode, and Undo doesn't bring it back" {
  set_time_limit(2m)
  var lab = worn()
  lab.obey([:empty])
  (before, had) = (copy lab.battery.lithium, lab.readings().tally.dead)
  lab.obey([erase_the_front])

  var erased = 0, held = 0
  for spot, cell in lab.battery.lithium.cells {
    if cell.material == before.cells[spot].material { continue }
    erased += 1
    held += before.cells[spot].dead
  }

  expect held > 0 and lab.readings().tally.dead == had - held
  expect lab.readings().tally.cathode == before.cathode + held - erased * 80_000
  lab.obey([:draw(:undo)])
  expect lab.easel.on_screen == Design.mixed.sketch() and lab.readings().tally.dead == had - held
}

test "a stroke and Empty in one frame come to the same in either order" {
  set_time_limit(2m)
  var first = worn()
  var second_way = copy first
  first.obey([erase_the_front, :empty])
  second_way.obey([:empty, erase_the_front])
  expect first.battery.in_dead() > 0 and first.battery.lithium == second_way.battery.lithium
}

test "New battery, an electrode and a pit stop each clear the dead lithium" {
  set_time_limit(2m)
  var lab = worn()
  lab.obey([each(:new_battery, :load(:mixed), :start_pit_stop)])
  expect lab.battery.lithium == Battery(Design.mixed.sketch()).lithium
  expect lab.readings().tally.dead == 0
}

test "the demo starts on a worn battery as it is, and its next electrode is new" {
  set_time_limit(2m)
  var lab = Lab()
  run_ticks(edit lab, 8 * second, rate: 60)
  run_ticks(edit lab, 3 * second, rate: -30)
  lab.obey([:start_demo])
  run_ticks(edit lab, 66 * second)
  expect lab.battery.in_dead() >= 4_700_000
  lab.tick()
  expect lab.battery.in_dead() == 0
}
