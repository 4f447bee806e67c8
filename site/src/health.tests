import ./helpers { after, erase_up_to, second }

test health_of {
  0, 0                   => 1000
  4_770_766, 668_000_000 => 993
  50, 100_000            => 1000
  51, 100_000            => 999
  99_951, 100_000        => 0
  900_000, 100_000       => 0
}

expect [1000, 993, 0].map(describe) == ["100.0%", "99.3%", "0.0%"]

test "Health goes by the graphite as it's drawn now, and follows a stroke at once" {
  set_time_limit(2m)
  var lab = after(:slab, [(80, 60 * second), (-30, 4 * second)])
  expect lab.readings().health() == 925

  // The dead lithium is all on the slab's face, which is the last thing to be erased.
  erase_up_to(edit lab, 59)
  expect lab.battery.graphite_cells() == 54 * 80 and lab.readings().health() == 835
  erase_up_to(edit lab, 109)
  expect lab.battery.in_dead() > lab.battery.graphite_cells() * 100_000
    and lab.readings().health() == 0
  erase_up_to(edit lab, 120)
  expect lab.battery.graphite_cells() == 0 and lab.readings().health() == 1000
}
