// The ledger in a rest, which may begin between two readings.
import shading { vec2 }
import ./helpers { after, battery_minute, lab_with, press, run_ticks, stored }
import ./readings { ticks_per_reading }

test "the ledger stops as soon as Rest is pressed, though that's between two readings" {
  var lab = after(:mixed, [(10, 10)])
  lab.obey([:set_rate(0)])
  lab.tick()
  at_first = lab.readings().tally.stored()
  run_ticks(edit lab, battery_minute)
  expect lab.readings().tally.stored() == at_first
}

test "however and whenever a rest begins, the ledger shows what's stored all through it" {
  set_time_limit(2m)
  var lab = after(:mixed, [(80, 10 + each(0..ticks_per_reading))])
  lab.obey([each(:set_rate(0), :start_demo, :start_pit_stop)])
  lab.tick()
  while lab.rate != 0 { lab.tick() }

  at_first = stored(lab.battery)
  for _ in 0..2 * ticks_per_reading {
    expect lab.readings().tally.stored() == at_first
    lab.tick()
  }
}

test "a dab of current that falls between two readings doesn't turn up during the next rest" {
  var lab = lab_with(:mixed)
  lab.obey([:set_rate(0)])
  lab.tick()
  run_ticks(edit lab, each(1..ticks_per_reading), rate: 80)

  lab.obey([:set_rate(0)])
  lab.tick()
  expect stored(lab.battery) > 0 and lab.readings().tally.stored() == stored(lab.battery)
}

test "after a stroke in a rest, the ledger shows the new sum at once" {
  var lab = after(:mixed, [(60, battery_minute)])
  lab.obey([:set_rate(0)])
  lab.tick()
  before = stored(lab.battery)

  lab.obey([press(:channel, 6, vec2(100, 40))])
  lab.tick()
  expect stored(lab.battery) < before and lab.readings().tally.stored() == stored(lab.battery)
}
