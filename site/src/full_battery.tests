// A battery whose graphite, metal and dead lithium reach what the graphite could hold.
import shading { vec2 }
import ./charger { Rate }
import ./helpers { after, erase_up_to, graphite_and_metal, press, run_ticks, second, taken_up }
import ./lab { Lab }

test "boulders in the hardest rush are full in the 113th second, and then take no more" {
  set_time_limit(5m)
  var lab = after(:boulders, [(80, 112 * second)])
  expect taken_up(lab.battery) < 808_000_000 and lab.caption() != :full
  run_ticks(edit lab, second, rate: 80)
  at_full = taken_up(lab.battery)
  expect 808_000_000 <= at_full < 808_100_000 and lab.battery.in_dead() == 0
  expect 89_000_000 < lab.battery.in_metal() < 91_000_000

  var resting = copy lab.battery
  for _ in 0..5 * second {
    lab.tick()
    resting.tick(0, :warm)
    expect lab.battery.lithium == resting.lithium and taken_up(lab.battery) == at_full
  }

  expect lab.caption() == :full and lab.readings().current == 0
}

// A thin wall with far more metal than it could hold, and a gap that leads to a new, empty grain.
fn overfull() -> Lab {
  var lab = after(:slab, [(80, 40 * second)])
  erase_up_to(edit lab, 109)
  lab.obey([press(:channel, 6, vec2(118, 40))])
  lab.obey([press(:grain, 3, vec2(100, 40))])
  lab
}

test "no rate adds to a full battery, though its emptier cells still draw on the others" {
  set_time_limit(5m)
  var battery = overfull().battery
  rate = each(Rate(80), 5, 0, -1, -5, -20)
  for _ in 0..20 {
    before = taken_up(battery)
    expect before > battery.could_hold()
    battery.tick(rate, :warm)
    expect battery.arrivals.any(arrived => arrived > 0)
    expect taken_up(battery) <= before and (taken_up(battery) < before) == (rate < 0)
  }
}

test "a full battery drains at the rate that's asked for, and its metal dies as usual" {
  set_time_limit(2m)
  var lab = overfull()
  run_ticks(edit lab, second, rate: -20)
  expect taken_up(lab.battery) > lab.battery.could_hold()
  expect -2.02 < lab.readings().current < -1.98 and lab.caption() == :dying
}

test "boulders that a cold rush has filled give these figures in a drain, to the unit" {
  set_time_limit(5m)
  var lab = after(:boulders, [(80, 120 * second)], weather: :cold)
  expect lab.caption() == :full
  expect graphite_and_metal(lab.battery) == (693_298_714, 114_703_287)
  run_ticks(edit lab, second, rate: -40)
  expect graphite_and_metal(lab.battery) == (673_251_173, 47_492_551)
  expect lab.battery.in_dead() == 33_455_040
}
