import shading { vec2 }
import ./helpers { after, battery_minute, lab_with, press, run_ticks, stored, stroke }
import ./pit_stop { Medal }
import ./readings { percent }

test "the demo rushes, rests, fills and drains, and then changes the electrode" {
  set_time_limit(2m)
  var lab = Lab()
  run_ticks(edit lab, 6 * battery_minute)
  expect lab.readings.situation() == :plating
  run_ticks(edit lab, 6 * battery_minute)
  expect lab.readings.situation() == :slipping
  run_ticks(edit lab, 31 * battery_minute)
  expect lab.readings.charge > 0.8
  run_ticks(edit lab, 23 * battery_minute)
  expect lab.readings.charge < 0.2 and lab.easel.sketch == Design.mixed.sketch()
  run_ticks(edit lab, battery_minute)
  expect lab.easel.sketch == Design.boulders.sketch() and lab.rate == 60
  expect not lab.easel.can_undo()
}

test "the demo never replaces an electrode that somebody drew or chose" {
  set_time_limit(2m)
  var lab = Lab()
  lab.obey([each(press(:grain, 3, vec2(40, 40)), :load(:powder))])
  theirs = copy lab.easel.sketch
  run_ticks(edit lab, 67 * battery_minute)
  expect lab.mode is :demo(_) and lab.easel.sketch == theirs
}

test "setting the rate ends the demo" {
  var lab = Lab()
  run_ticks(edit lab, 9 * battery_minute, rate: 15)
  expect lab.rate == 15 and lab.mode == :free_play
}

fn Lab.pit_stop_at(edit self, rate: Rate) -> Outcome {
  @obey([:set_rate(rate), :start_pit_stop])
  while @mode is :pit_stop(_) { @tick() }
  @last_outcome else panic("A stop that ends has an outcome.")
}

// A slab that's cut into thin fingers with the thinnest channel.
fn fine_comb(pitch: Int) -> Lab {
  var lab = lab_with(:slab)
  for row in pitch / 2..80 by pitch {
    lab.obey(stroke(:channel, 1, vec2(124, F32(row)), vec2(3, F32(row))))
  }

  lab
}

test "a clean pit stop lasts ten minutes, and a hasty one ends when metal plates" {
  var lab = lab_with(:mixed)
  clean = lab.pit_stop_at(30)
  expect clean.ticks == 600 and not clean.has_plated and lab.rate == 0

  // Ten minutes at 3C is half a charge, and each cell holds a tenth of a million units.
  expect (clean.score - lab.battery.graphite_cells() / 20).abs() <= 2

  hasty = lab.pit_stop_at(80)
  expect hasty.has_plated and hasty.ticks < 200 and hasty.score < clean.score
  expect lab.best_score == clean.score
}

test "each medal can be won, but not by the way that wins the one before" {
  var mixed = lab_with(:mixed), powder = lab_with(:powder), drawn = fine_comb(8)
  expect Medal.bronze.score <= mixed.pit_stop_at(30).score < Medal.silver.score
  expect Medal.silver.score <= powder.pit_stop_at(45).score < Medal.gold.score
  expect Medal.gold.score <= drawn.pit_stop_at(45).score
}

test "changing the battery calls a pit stop off" {
  var lab = lab_with(:mixed)
  lab.obey([:start_pit_stop])
  run_ticks(edit lab, battery_minute)
  lab.obey([each(:empty, :new_battery, :load(:powder))])
  expect lab.mode == :free_play and lab.last_outcome is none and lab.battery.in_graphite() == 0
}

fn Lab.stored_in_ledger(self) -> Int { @readings.tally.graphite + @readings.tally.metal }

test "the ledger stops as soon as Rest is pressed, though that's between two readings" {
  var lab = after(:mixed, [(10, 10)])

  lab.obey([:set_rate(0)])
  lab.tick()
  at_first = lab.stored_in_ledger()
  run_ticks(edit lab, battery_minute)
  expect lab.stored_in_ledger() == at_first
}

test "however and whenever a rest begins, the ledger shows what's stored all through it" {
  set_time_limit(2m)
  var lab = after(:mixed, [(80, 10 + each(0..ticks_per_reading))])

  lab.obey([each(:set_rate(0), :start_demo, :start_pit_stop)])
  lab.tick()
  while lab.rate != 0 { lab.tick() }

  at_first = stored(lab.battery)
  for _ in 0..2 * ticks_per_reading {
    expect lab.stored_in_ledger() == at_first
    lab.tick()
  }
}

test "a command that changes no cell leaves a plated battery just as it was" {
  var lab = after(:mixed, [(80, 3 * battery_minute)])
  before = copy lab.battery.lithium
  lab.obey([each(:set_rate(0), :set_rate(-40), :start_demo, :draw(:lift), :draw(:undo))])
  expect lab.battery.in_metal() > 0 and lab.battery.lithium == before
}

test "the demo's rests keep the charge, and nothing plates unless it's charging" {
  set_time_limit(2m)
  var lab = Lab(), resting_ticks = 0
  for _ in 0..67 * battery_minute {
    (before, metal) = (stored(lab.battery), lab.battery.in_metal())
    lab.tick()
    if lab.rate <= 0 { expect lab.battery.in_metal() <= metal }
    if lab.rate == 0 {
      expect stored(lab.battery) == before
      resting_ticks += 1
    }
  }

  expect resting_ticks == 17 * battery_minute
}

test "a dab of current that falls between two readings doesn't turn up during the next rest" {
  var lab = lab_with(:mixed)
  lab.obey([:set_rate(0)])
  lab.tick()
  run_ticks(edit lab, each(1..ticks_per_reading), rate: 80)

  lab.obey([:set_rate(0)])
  lab.tick()
  expect stored(lab.battery) > 0 and lab.stored_in_ledger() == stored(lab.battery)
}

test "after a stroke in a rest, the ledger shows the new sum at once" {
  var lab = after(:mixed, [(60, battery_minute)])
  lab.obey([:set_rate(0)])
  lab.tick()
  before = stored(lab.battery)

  lab.obey([press(:channel, 6, vec2(100, 40))])
  lab.tick()
  expect stored(lab.battery) < before and lab.stored_in_ledger() == stored(lab.battery)
}

test "a pit stop ends on the very tick that metal first plates" {
  var lab = lab_with(:mixed), ticks = 0
  lab.obey([:set_rate(each(45, 80)), :start_pit_stop])
  while lab.battery.in_metal() == 0 {
    expect lab.mode == :pit_stop(ticks)
    lab.tick()
    ticks += 1
  }

  score = lab.battery.in_graphite() / 1_000_000
  expect lab.last_outcome == Outcome { score, ticks, has_plated: true }
  expect lab.mode == :free_play and lab.rate == 0 and lab.stored_in_ledger() == stored(lab.battery)
}

test "plated metal earns no score" {
  var lab = after(:mixed, [(80, 5 * battery_minute)])
  expect lab.battery.in_metal() > 2_000_000
  expect pit_stop.outcome(lab.battery, 300)?.score == lab.battery.in_graphite() / 1_000_000
}

test "a pit stop that's started in a rest or a drain charges at the last stop's rate" {
  var lab = lab_with(:mixed)
  idle = each(Rate(0), -30)
  lab.obey([:set_rate(idle), :start_pit_stop])
  expect lab.rate == 20
  lab.obey([:set_rate(45), :start_pit_stop, :set_rate(idle), :start_pit_stop])
  expect lab.rate == 45
}

test "a pit stop's clock runs on through a change of rate, a rest and a stroke" {
  var lab = lab_with(:mixed)
  lab.obey([:set_rate(20), :start_pit_stop])
  run_ticks(edit lab, battery_minute)
  lab.obey([each(:set_rate(30), :set_rate(0), press(:channel, 3, vec2(100, 40)))])
  run_ticks(edit lab, battery_minute)
  expect lab.mode == :pit_stop(120)
}

test "emptying keeps the drawing, and starts the demo over" {
  var lab = lab_with(:blank)
  lab.obey([press(:grain, 3, vec2(40, 40))])
  run_ticks(edit lab, battery_minute)
  drawing = copy lab.easel.sketch
  expect stored(lab.battery) > 0

  lab.obey([each(:empty, :new_battery)])
  expect lab.easel.sketch == drawing and lab.easel.can_undo() and lab.mode == :demo(0)
  expect lab.battery.lithium == Battery(drawing).lithium
}

test "choosing an electrode can be undone, which brings back the drawing and its strokes" {
  var lab = lab_with(:blank)
  lab.obey([press(:grain, 3, vec2(40, 40)), :draw(:lift)])
  drawing = copy lab.easel.sketch

  lab.obey([:load(:powder)])
  lab.obey([:draw(:undo)])
  expect lab.easel.sketch == drawing
    and lab.battery.lithium.cells[40 * 128 + 40].material == :graphite
  lab.obey([:draw(:undo)])
  expect lab.battery.graphite_cells() == 0
}

test "a gauge that falls after a short rush isn't said to have risen" {
  expect after(:boulders, [(60, 12), (0, 13)]).readings.slip() == 4
}

type Stop = after_rush | after_drain | after_pit_stop

// A lab whose next tick is the first of a rest. `delay` moves that against the lab's readings.
fn just_stopped(stop: Stop, delay: Int) -> Lab {
  var lab = lab_with(:boulders)
  lab.obey([:start_pit_stop, :set_rate(0)])
  run_ticks(edit lab, delay)

  lab.obey([:set_rate(80)])
  while lab.mode is :pit_stop(_) { lab.tick() }
  if stop == :after_pit_stop { return lab }

  lab.obey([:set_rate(if stop == :after_rush { 80 } else { -40 })])
  run_ticks(edit lab, 20)

  lab.obey([:set_rate(0)])
  lab
}

test "however and whenever a rest begins, the slip is how far the gauge has fallen since" {
  set_time_limit(2m)
  var lab = just_stopped(each(Stop.all), each(0..ticks_per_reading))
  at_stop = lab.battery.gauge()
  for _ in 0..3 * ticks_per_reading {
    lab.tick()
    expect lab.readings.gauge_at_stop == at_stop
    expect lab.readings.slip() == percent(at_stop) - percent(lab.readings.gauge)
  }
}

test "a gauge that climbs while it's above the true charge isn't said to be slipping back" {
  lab = after(:boulders, [(60, 900), (-30, 150), (0, 60)])
  expect lab.readings.gauge > lab.readings.charge and lab.readings.slip() < -10
  expect lab.readings.situation() == :rebounding
}

test "whatever came before a rest, the caption says what the gauge is doing" {
  set_time_limit(2m)
  var lab = lab_with(each(:mixed, :boulders, :powder, :slab))
  for (rate, ticks) in [(Rate(80), 300), (-40, each(0, 20, 70, 150)), (80, each(0, 15))] {
    run_ticks(edit lab, ticks, rate: rate)
  }

  lab.obey([:set_rate(0)])
  var shown = lab.battery.gauge()
  for _ in 0..2 * battery_minute {
    lab.tick()
    rise = lab.readings.gauge - replace(edit shown, lab.readings.gauge)
    if rise == 0 { continue }
    match lab.readings.situation() {
      :slipping => expect rise < 0
      :rebounding => expect rise > 0

      // At ten readings a second, that's less than two points a second.
      :settled | :out_of_reach => expect rise.abs() < 0.002
      else => panic("That's no caption for a rest.")
    }
  }
}

test "a stroke that raises the gauge isn't taken for a rebound, or in a charge for a rest" {
  var lab = lab_with(:blank)
  lab.obey([press(:grain, 6, vec2(90, 40)), :set_rate(20)])
  run_ticks(edit lab, 3 * battery_minute)
  lab.obey([press(:grain, 6, vec2(30, 40))])
  expect lab.readings.gauge == lab.battery.gauge() and lab.readings.slip() == 0

  run_ticks(edit lab, ticks_per_reading, rate: 0)

  before = lab.readings.gauge
  lab.obey([:draw(:undo)])
  lab.tick()
  expect lab.readings.gauge > before and lab.readings.situation() == :slipping
}

test "an undo with nothing to undo doesn't keep the demo on one electrode" {
  set_time_limit(2m)
  var lab = Lab()
  lab.obey([:draw(:undo)])
  run_ticks(edit lab, 67 * battery_minute)
  expect lab.easel.sketch == Design.boulders.sketch()
}

test "the demo moves on after any commands that neither draw nor choose an electrode" (
  picks: [u8; 3],
) {
  set_time_limit(2m)
  harmless: List<Command> = [
    :draw(:undo),
    :draw(:lift),
    :draw(:drag(vec2(40, 40))),
    :set_rate(0),
    :empty,
    :start_pit_stop,
  ]

  var lab = Lab()
  lab.obey(picks.map(pick => harmless[Int(pick) % harmless.size]))
  lab.mode = :demo(66 * battery_minute)
  lab.tick()
  expect lab.easel.sketch == Design.boulders.sketch()
}
