import shading { vec2 }
import ./helpers { after, battery_minute, lab_with, press, run_ticks, second, stored, stroke }
import ./lab { Lab }

fn Lab.pit_stop_at(edit self, rate: Rate) -> Outcome {
  @obey([:set_rate(rate), :start_pit_stop])
  while @mode is :pit_stop(_) { @tick() }
  @last_outcome else panic("A stop that ends has an outcome.")
}

// A slab that's cut into thin fingers with the thinnest channel.
fn fine_comb(pitch: Int) -> Lab {
  var lab = lab_with(:slab)
  for row in pitch / 2..80 by pitch {
    lab.obey(stroke(:channel, 1, vec2(124, F32(row)), vec2(3, F32(row))))
  }

  lab
}

test "a clean pit stop lasts ten minutes, and a hasty one ends when metal plates" {
  var lab = lab_with(:mixed)
  clean = lab.pit_stop_at(30)
  expect clean.ticks == 600 and not clean.has_plated and lab.rate == 0

  // Ten minutes at 3C is half a charge, and each cell holds a tenth of a million units.
  expect (clean.score - lab.battery.graphite_cells() / 20).abs() <= 2

  hasty = lab.pit_stop_at(80)
  expect hasty.has_plated and hasty.ticks < 200 and hasty.score < clean.score
  expect lab.best_score == clean.score
}

test "each medal can be won, but not by the way that wins the one before" {
  var mixed = lab_with(:mixed), powder = lab_with(:powder), drawn = fine_comb(8)
  expect Medal.bronze.score <= mixed.pit_stop_at(30).score < Medal.silver.score
  expect Medal.silver.score <= powder.pit_stop_at(45).score < Medal.gold.score
  expect Medal.gold.score <= drawn.pit_stop_at(45).score
}

test "a pit stop ends on the very tick that metal first plates" {
  var lab = lab_with(:mixed), ticks = 0
  lab.obey([:set_rate(each(45, 80)), :start_pit_stop])
  while lab.battery.in_metal() == 0 {
    expect lab.mode == :pit_stop(ticks)
    lab.tick()
    ticks += 1
  }

  score = lab.battery.in_graphite() / 1_000_000
  expect lab.last_outcome == Outcome { score, ticks, has_plated: true }
  expect lab.mode == :free_play and lab.rate == 0
  expect lab.readings().tally.stored() == stored(lab.battery)
}

test "plated metal earns no score" {
  var lab = after(:mixed, [(80, 5 * battery_minute)])
  expect lab.battery.in_metal() > 2_000_000
  expect outcome(lab.battery, 300)?.score == lab.battery.in_graphite() / 1_000_000
}

test "a pit stop that's started in a rest or a drain charges at the last stop's rate" {
  var lab = lab_with(:mixed)
  idle = each(Rate(0), -30)
  lab.obey([:set_rate(idle), :start_pit_stop])
  expect lab.rate == 20
  lab.obey([:set_rate(45), :start_pit_stop, :set_rate(idle), :start_pit_stop])
  expect lab.rate == 45
}

test "a pit stop's clock runs on through a change of rate, a rest and a stroke" {
  var lab = lab_with(:mixed)
  lab.obey([:set_rate(20), :start_pit_stop])
  run_ticks(edit lab, battery_minute)
  lab.obey([each(:set_rate(30), :set_rate(0), press(:channel, 3, vec2(100, 40)))])
  run_ticks(edit lab, battery_minute)
  expect lab.mode == :pit_stop(120)
}

test "changing the battery calls a pit stop off" {
  var lab = lab_with(:mixed)
  lab.obey([:start_pit_stop])
  run_ticks(edit lab, battery_minute)
  lab.obey([each(:empty, :new_battery, :load(:powder))])
  expect lab.mode == :free_play and lab.last_outcome is none and lab.battery.in_graphite() == 0
}

test "a pit stop after a harmful drain scores what a new battery does" {
  set_time_limit(2m)
  var lab = after(:mixed, [(60, 8 * second), (-30, 3 * second)])
  lab.obey([:set_rate(30), :start_pit_stop])
  while lab.mode is :pit_stop(_) { lab.tick() }
  expect lab.best_score == 334
}
