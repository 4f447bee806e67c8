import ../charger { Rate }
import ../designs { Design }

fn swarm_after(stages: [(Rate, Int)]) -> (Swarm, Battery) {
  var battery = Battery(Design.mixed.sketch()), swarm = Swarm(battery)
  for (rate, ticks) in stages {
    for _ in 0..ticks {
      battery.tick(rate, :warm)
      swarm.follow(battery, F32(battery.current()))
    }
  }

  (swarm, battery)
}

fn Swarm.mean_drift(self) -> F64 { @ions.sum(ion => F64(ion.drift.x)) / ion_count }

test "in a charge, ions swim toward the graphite through the pores, and some go in" {
  (swarm, battery) = swarm_after([(50, 150)])
  expect swarm.mean_drift() < -0.05
  expect swarm.ions.count(ion => ion.is_entering) > 20
  expect swarm.ions.all(ion => ion.is_entering or open_pore_at(ion.at, battery) is not none)
}

test "in a drain they swim back, and don't pile up at the cathode" {
  (swarm, _) = swarm_after([(40, 400), (-30, 200)])
  expect swarm.mean_drift() > 0.03
  expect swarm.ions.count(ion => ion.at.x > 126) < 100
}

test "in an empty battery at rest they only jostle" {
  (swarm, _) = swarm_after([(0, 60)])
  expect swarm.mean_drift() == 0 and not swarm.ions.any(ion => ion.is_entering)
}
