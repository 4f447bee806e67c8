// A cold day.
import ./battery { Battery, after_tick }
import ./charger { Rate }
import ./grid
import ./helpers { after, graphite_and_metal, lab_with, run_ticks, second, tick_battery }
import ./lab { Command, Lab }
import ./pit_stop { Outcome }
import ./sketch { Mark, Sketch }
import ./stock { Weather }

test "a gentle charge is just as in the warm at first, but plates as the grains fill" {
  set_time_limit(2m)
  var cold = after(:mixed, [(10, 20 * second)], weather: :cold)
  var warm = after(:mixed, [(10, 20 * second)])
  expect graphite_and_metal(cold.battery) == (222_250_588, 0)
    and cold.battery.lithium == warm.battery.lithium
  for _ in 20 * second..46 * second {
    cold.tick()
    expect cold.battery.in_metal() == 0
  }

  run_ticks(edit cold, 2 * second)
  expect cold.battery.in_metal() > 0
  run_ticks(edit cold, 12 * second)
  run_ticks(edit warm, 40 * second)
  expect 8_500_000 <= cold.battery.in_metal() <= 9_100_000 and warm.battery.in_metal() == 0
}

test "a rush plates far more" {
  set_time_limit(2m)
  (graphite, metal) = graphite_and_metal(after(:mixed, [(60, 8 * second)], weather: :cold).battery)
  expect 386_000_000 <= graphite <= 387_000_000 and 63_000_000 <= metal <= 63_700_000
  expect graphite_and_metal(after(:mixed, [(60, 8 * second)]).battery) == (396_124_290, 9_621_860)
}

test "flipping the switch moves no lithium and leaves the dial, and the next tick feels it" {
  set_time_limit(2m)
  (from, to) = each((Weather.cold, Weather.warm), (:warm, :cold))
  var lab = after(:mixed, [(60, 4 * second)], weather: from)
  before = copy lab.battery
  lab.obey([:set_weather(to)])
  expect lab.battery.lithium == before.lithium and lab.rate == 60
  lab.tick()
  expect lab.battery.lithium == after_tick(before, 60, to).lithium
  expect lab.battery.lithium != after_tick(before, 60, from).lithium
}

// Nothing seeps out of a grain that's a single cell, and one with no metal yet has none to soak in.
// The slab behind these specks is charged first, so that they have plenty to take at any rate.
test "at any rate, an empty speck of graphite takes its thirty-second, and only a charge plates it" {
  set_time_limit(2m)
  var battery = Battery(Sketch(at => Mark { depth: if at.x < 58 { 1 } else { -1 } }))
  tick_battery(edit battery, second, rate: 80)
  battery.reshape(Sketch(at => Mark {
    depth: if at.x < 58 or (64 < at.x < 65 and 40 < at.y < 41) { 1 } else { -1 },
  }))

  rate = each(Rate(80), 0, -1)
  battery.tick(rate, :cold)
  speck = battery.lithium.cells[grid.spot_at(64, 40)]
  soaked = if rate > 0 { (100_000 - 3125) / 512 } else { 0 }
  expect speck.lithium == 3125 + soaked and (speck.metal > 0) == (rate > 0)
}

test "the charger sends each surface just what it would in the warm" {
  set_time_limit(2m)
  before = after(:mixed, [(60, each(1, 3, 8) * second)], weather: :cold).battery
  expect after_tick(before, 60, :cold).arrivals == after_tick(before, 60, :warm).arrivals
}

test "draining, seeping, soaking in and the liquid are no slower" {
  set_time_limit(2m)
  var warm = after(:slab, [(80, 3 * second)]), cold = copy warm
  expect warm.battery.in_metal() > 0
  cold.obey([:set_weather(:cold)])
  for rate in [Rate(0), -40] {
    warm.obey([:set_rate(rate)])
    cold.obey([:set_rate(rate)])
    run_ticks(edit warm, 2 * second)
    run_ticks(edit cold, 2 * second)
    expect cold.battery.lithium == warm.battery.lithium
  }
}

// Past three quarters full, the charger presses too gently to plate in the warm.
test "the metal stops at its limit, and the caption says so until the battery is full" {
  set_time_limit(5m)
  var lab = after(:boulders, [(80, 13 * second)], weather: :cold)
  while lab.readings().charge < 0.84 {
    lab.tick()
    expect 121_000_000 < lab.battery.in_metal() < 121_500_000
    expect lab.readings().situation() == :held_back
  }

  lab.obey([:set_weather(:warm)])
  lab.tick()
  expect not lab.battery.charger.is_held_back_by_metal
}

test "a cold rush, a rest and a drain each give these figures to the unit" {
  set_time_limit(2m)
  var lab = after(:mixed, [(60, 8 * second)], weather: :cold)
  expect graphite_and_metal(lab.battery) == (386_458_674, 63_317_823)
  run_ticks(edit lab, 5 * second, rate: 0)
  expect graphite_and_metal(lab.battery) == (396_991_713, 52_784_784)
  run_ticks(edit lab, 3 * second, rate: -30)
  expect graphite_and_metal(lab.battery) == (324_055_347, 0) and lab.battery.in_dead() == 25_405_893
}

// ## The switch

test "only the user flips the switch" {
  var lab = Lab()
  expect lab.weather == :warm
  run_ticks(edit lab, second)
  lab.obey([:set_weather(:cold)])
  lab.tick()
  expect lab.mode == :demo(second + 1)

  for command in [
    Command.empty,
    :new_battery,
    :load(:powder),
    :start_pit_stop,
    :start_wear_test,
    :start_demo,
  ] {
    lab.obey([command])
    lab.tick()
    expect lab.weather == :cold and lab.battery.weather == :cold
  }
}

fn pit_stop_in(weather: Weather, rate: Rate) -> Outcome? {
  var lab = lab_with(:mixed, weather)
  lab.obey([:set_rate(rate), :start_pit_stop])
  run_ticks(edit lab, 10 * second)
  expect lab.weather == weather
  lab.last_outcome
}

test "a cold pit stop plates at a rate that's clean in the warm" {
  set_time_limit(2m)
  expect pit_stop_in(:cold, 30) == Outcome { score: 320, ticks: 9 * 60 + 35, has_plated: true }
  expect pit_stop_in(:warm, 30) == Outcome { score: 334, ticks: 600, has_plated: false }
  expect pit_stop_in(:cold, 25) == Outcome { score: 278, ticks: 600, has_plated: false }
}

test "a pit stop carries on through a flip" {
  set_time_limit(2m)
  var lab = lab_with(:mixed)
  lab.obey([:set_rate(20), :start_pit_stop])
  run_ticks(edit lab, 90)
  lab.obey([:set_weather(:cold)])
  expect lab.mode == :pit_stop(90) and lab.rate == 20
  run_ticks(edit lab, 9 * second)
  expect lab.last_outcome == Outcome { score: 222, ticks: 600, has_plated: false }
}

test "a flip either way calls a wear test off, and leaves the dial where the test had it" {
  set_time_limit(2m)
  (from, to) = each((Weather.warm, Weather.cold), (:cold, :warm))
  (seconds, dial) = each((4, 60), (11, -40))
  var lab = lab_with(:mixed, from)
  lab.obey([:set_rate(60), :start_wear_test])
  run_ticks(edit lab, seconds * second)
  lab.obey([:set_weather(from)])
  expect lab.mode is :wear_test(_)
  lab.obey([:set_weather(to)])
  run_ticks(edit lab, second)
  expect lab.mode == :free_play and lab.trials.is_empty() and lab.rate == dial
}
