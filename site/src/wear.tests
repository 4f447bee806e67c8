// How a battery wears. Times are by the clock, in which a second is 60 ticks.
import ./charger { Rate }
import ./designs { Design }
import ./lab { Lab }

const second = 60

fn Lab.run(edit self, rate: Rate, seconds: Int) {
  @obey([:set_rate(rate)])
  for _ in 0..seconds * second { @tick() }
}

fn after(design: Design, stages: [(Rate, Int)]) -> Lab {
  var lab = Lab()
  lab.obey([:load(design)])
  for (rate, seconds) in stages { lab.run(rate, seconds) }
  lab
}

// ## Dead lithium

test "a drain straight after a rush kills about half of the metal, for good" {
  set_time_limit(2m)
  var lab = after(:mixed, [(60, 8)])
  rushed = copy lab.battery
  expect (rushed.in_graphite(), rushed.in_metal(), rushed.in_dead()) == (396_124_290, 9_621_860, 0)

  lab.run(-30, 3)
  expect lab.battery.in_metal() == 0 and 4_700_000 <= lab.battery.in_dead() <= 4_810_930
  dead = lab.battery.lithium.cells.map(cell => cell.dead)
  for spot, cell in rushed.lithium.cells { expect dead[spot] <= cell.metal / 2 }

  lab.run(0, 10)
  lab.run(10, 10)
  expect lab.battery.lithium.cells.map(cell => cell.dead) == dead
}

test "metal that soaks in before the drain is saved" {
  set_time_limit(2m)
  expect 3_000_000 <= after(:mixed, [(60, 8), (0, 5), (-30, 3)]).battery.in_dead() <= 3_220_000
  expect after(:mixed, [(60, 8), (0, 30), (-30, 3)]).battery.in_dead() == 0
  expect after(:mixed, [(10, 20), (-30, 20)]).battery.in_dead() == 0
}

test "a plated slab gives up its metal before the lithium in its graphite" {
  set_time_limit(2m)
  var lab = after(:slab, [(80, 60), (-30, 2)])
  expect lab.battery.in_graphite() > 70_000_000 and lab.battery.in_metal() > 0
  lab.run(-30, 2)
  expect lab.battery.in_metal() == 0 and 71_000_000 <= lab.battery.in_dead() <= 71_500_000
}
