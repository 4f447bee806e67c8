// Where plating stops. Times are in the battery's minutes, and every lab here starts from empty.
import ./charger { Rate, ticks_per_minute }
import ./designs { Design }
import ./lab { Lab }

fn Lab.run(edit self, minutes: Int) {
  for _ in 0..minutes * ticks_per_minute { @tick() }
}

fn after(design: Design, rate: Rate, minutes: Int) -> Lab {
  var lab = Lab()
  lab.obey([:load(design), :set_rate(rate)])
  lab.run(minutes)
  lab
}

test "a slab that's left charging stops plating, and goes on filling" {
  set_time_limit(10m)
  var lab = after(:slab, 10, 45)
  expect lab.battery.in_metal() < 142_800_000
  lab.run(1)
  expect lab.battery.in_metal() >= 142_800_000

  for _ in 46 * ticks_per_minute..480 * ticks_per_minute {
    lab.tick()
    expect lab.battery.in_metal() <= 143_000_000

    // The meter would say "flowing out".
    expect lab.readings.current > -0.05
  }

  expect lab.readings.tally.graphite > 185_000_000 and lab.readings.tally.cathode > 1_000_000_000
}
