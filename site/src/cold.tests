// A cold day. Times are by the clock, in which a second is 60 ticks.
import shading { vec2 }
import ./battery { Battery, after_tick }
import ./charger { Rate }
import ./designs { Design }
import ./easel { Brush }
import ./lab { Command, Lab }
import ./pit_stop { Outcome }
import ./sketch { Mark, Sketch }
import ./stock { Weather }
import ./grid

const second = 60

fn Lab.run(edit self, seconds: Int) {
  for _ in 0..seconds * second { @tick() }
}

fn after(design: Design, weather: Weather, rate: Rate, seconds: Int) -> Lab {
  var lab = Lab()
  lab.obey([:load(design), :set_weather(weather), :set_rate(rate)])
  lab.run(seconds)
  lab
}

fn Lab.stored(self) -> (Int, Int) { (@battery.in_graphite(), @battery.in_metal()) }

test "a gentle charge is just as in the warm at first, but plates as the grains fill" {
  set_time_limit(2m)
  var cold = after(:mixed, :cold, 10, 20), warm = after(:mixed, :warm, 10, 20)
  expect cold.stored() == (222_250_588, 0) and cold.battery.lithium == warm.battery.lithium
  for _ in 20 * second..46 * second {
    cold.tick()
    expect cold.battery.in_metal() == 0
  }

  cold.run(2)
  expect cold.battery.in_metal() > 0
  cold.run(12)
  warm.run(40)
  expect 8_500_000 <= cold.battery.in_metal() <= 9_100_000 and warm.battery.in_metal() == 0
}

test "a rush plates far more" {
  set_time_limit(2m)
  (graphite, metal) = after(:mixed, :cold, 60, 8).stored()
  expect 386_000_000 <= graphite <= 387_000_000 and 63_000_000 <= metal <= 63_700_000
  expect after(:mixed, :warm, 60, 8).stored() == (396_124_290, 9_621_860)
}

test "flipping the switch moves no lithium and leaves the dial, and the next tick feels it" {
  set_time_limit(2m)
  (from, to) = each((Weather.cold, Weather.warm), (:warm, :cold))
  var lab = after(:mixed, from, 60, 4)
  before = copy lab.battery
  lab.obey([:set_weather(to)])
  expect lab.battery.lithium == before.lithium and lab.rate == 60
  lab.tick()
  expect lab.battery.lithium == after_tick(before, 60, to).lithium
  expect lab.battery.lithium != after_tick(before, 60, from).lithium
}

// Nothing seeps out of a grain that's a single cell, and one with no metal yet has none to soak in.
// The slab behind these specks is charged first, so that they have plenty to take at any rate.
test "at any rate, an empty speck of graphite takes its thirty-second, and only a charge plates it" {
  set_time_limit(2m)
  var battery = Battery(Sketch(at => Mark { depth: if at.x < 58 { 1 } else { -1 } }))
  for _ in 0..second { battery.tick(80, :warm) }
  battery.reshape(Sketch(at => Mark {
    depth: if at.x < 58 or (64 < at.x < 65 and 40 < at.y < 41) { 1 } else { -1 },
  }))

  rate = each(Rate(80), 0, -1)
  battery.tick(rate, :cold)
  speck = battery.lithium.cells[grid.spot_at(64, 40)]
  soaked = if rate > 0 { (100_000 - 3125) / 512 } else { 0 }
  expect speck.lithium == 3125 + soaked and (speck.metal > 0) == (rate > 0)
}

test "the charger sends each surface just what it would in the warm" {
  set_time_limit(2m)
  before = after(:mixed, :cold, 60, each(1, 3, 8)).battery
  expect after_tick(before, 60, :cold).arrivals == after_tick(before, 60, :warm).arrivals
}

test "draining, seeping, soaking in and the liquid are no slower" {
  set_time_limit(2m)
  var warm = after(:slab, :warm, 80, 3), cold = copy warm
  expect warm.battery.in_metal() > 0
  cold.obey([:set_weather(:cold)])
  for rate in [Rate(0), -40] {
    warm.obey([:set_rate(rate)])
    cold.obey([:set_rate(rate)])
    warm.run(2)
    cold.run(2)
    expect cold.battery.lithium == warm.battery.lithium
  }
}

// Past three quarters full, the charger presses too gently to plate in the warm.
test "the metal stops at its limit, and the caption says so until the battery is full" {
  set_time_limit(5m)
  var lab = after(:boulders, :cold, 80, 13)
  while lab.readings.charge < 0.84 {
    lab.tick()
    expect 121_000_000 < lab.battery.in_metal() < 121_500_000
    expect lab.readings.situation() == :held_back
  }

  lab.obey([:set_weather(:warm)])
  lab.tick()
  expect not lab.battery.is_held_back
}

// ## The switch

test "only the user flips the switch" {
  var lab = Lab()
  expect lab.weather == :warm
  lab.run(1)
  lab.obey([:set_weather(:cold)])
  lab.tick()
  expect lab.mode == :demo(second + 1)

  for command in [
    Command.empty,
    :new_battery,
    :load(:powder),
    :start_pit_stop,
    :start_wear_test,
    :start_demo,
  ] {
    lab.obey([command])
    lab.tick()
    expect lab.weather == :cold and lab.battery.weather == :cold
  }
}

fn pit_stop_in(weather: Weather, rate: Rate) -> Outcome? {
  var lab = after(:mixed, weather, rate, 0)
  lab.obey([:start_pit_stop])
  lab.run(10)
  expect lab.weather == weather
  lab.last_outcome
}

test "a cold pit stop plates at a rate that's clean in the warm" {
  set_time_limit(2m)
  expect pit_stop_in(:cold, 30) == Outcome { score: 320, ticks: 9 * 60 + 35, has_plated: true }
  expect pit_stop_in(:warm, 30) == Outcome { score: 334, ticks: 600, has_plated: false }
  expect pit_stop_in(:cold, 25) == Outcome { score: 278, ticks: 600, has_plated: false }
}

test "a pit stop carries on through a flip" {
  set_time_limit(2m)
  var lab = after(:mixed, :warm, 20, 0)
  lab.obey([:start_pit_stop])
  for _ in 0..90 { lab.tick() }
  lab.obey([:set_weather(:cold)])
  expect lab.mode == :pit_stop(90) and lab.rate == 20
  lab.run(9)
  expect lab.last_outcome == Outcome { score: 222, ticks: 600, has_plated: false }
}

test "a flip either way calls a wear test off, and leaves the dial where the test had it" {
  set_time_limit(2m)
  (from, to) = each((Weather.warm, Weather.cold), (:cold, :warm))
  (seconds, dial) = each((4, 60), (11, -40))
  var lab = after(:mixed, from, 60, 0)
  lab.obey([:start_wear_test])
  lab.run(seconds)
  lab.obey([:set_weather(from)])
  expect lab.mode is :wear_test(_)
  lab.obey([:set_weather(to)])
  lab.run(1)
  expect lab.mode == :free_play and lab.trials.is_empty() and lab.rate == dial
}
