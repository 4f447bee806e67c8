// The count of how far the gauge has slipped in a rest.
import shading { vec2 }
import ./designs { Design }
import ./easel { Brush, Gesture }
import ./grid
import ./helpers { after, battery_minute, lab_with, press, run_ticks, second, stroke }
import ./lab { Lab }
import ./readings { percent, ticks_per_reading }
import ./stock

test "a gauge that falls after a short rush isn't said to have risen" {
  expect after(:boulders, [(60, 12), (0, 13)]).readings().slip() == 4
}

type Stop = after_rush | after_drain | after_pit_stop

// A lab whose next tick is the first of a rest. `delay` moves that against the lab's readings.
fn just_stopped(stop: Stop, delay: Int) -> Lab {
  var lab = lab_with(:boulders)
  lab.obey([:start_pit_stop, :set_rate(0)])
  run_ticks(edit lab, delay)

  lab.obey([:set_rate(80)])
  while lab.mode is :pit_stop(_) { lab.tick() }
  if stop == :after_pit_stop { return lab }

  lab.obey([:set_rate(if stop == :after_rush { 80 } else { -40 })])
  run_ticks(edit lab, 20)

  lab.obey([:set_rate(0)])
  lab
}

test "however and whenever a rest begins, the slip is how far the gauge has fallen since" {
  set_time_limit(2m)
  var lab = just_stopped(each(Stop.all), each(0..ticks_per_reading))
  at_stop = lab.battery.gauge()
  for _ in 0..3 * ticks_per_reading {
    lab.tick()
    expect lab.readings().gauge_at_stop == at_stop
    expect lab.readings().slip() == percent(at_stop) - percent(lab.readings().gauge)
  }
}

// ## Drawing in a rest

test "a stroke that raises the gauge isn't taken for a rebound, or in a charge for a rest" {
  var lab = lab_with(:blank)
  lab.obey([press(:grain, 6, vec2(90, 40)), :set_rate(20)])
  run_ticks(edit lab, 3 * battery_minute)
  lab.obey([press(:grain, 6, vec2(30, 40))])
  expect lab.readings().gauge == lab.battery.gauge() and lab.readings().slip() == 0

  run_ticks(edit lab, ticks_per_reading, rate: 0)
  before = lab.readings().gauge
  lab.obey([:draw(:undo)])
  lab.tick()
  expect lab.readings().gauge > before and lab.readings().situation() == :slipping
}

const in_separator = vec2(124, 40.5)

test "a channel that's cut in a rest doesn't count as the gauge's slip, and nor does its Undo" {
  set_time_limit(2m)
  var lab = after(:slab, [(60, 8 * second), (0, second)])
  expect percent(lab.readings().gauge) == 84 and lab.readings().slip() == 11
  at_stop = lab.readings().gauge_at_stop
  lab.obey([press(:channel, 3, in_separator), :draw(:lift)])
  expect lab.readings().gauge_at_stop == at_stop

  lab.obey(stroke(:channel, 3, in_separator, vec2(12, 40.5)))
  expect percent(lab.readings().gauge) == 23 and lab.readings().slip() == 0
  run_ticks(edit lab, second / 5)
  expect 0 <= lab.readings().slip() <= 1
  run_ticks(edit lab, 10 * second)
  expect 2 <= lab.readings().slip() <= 3

  lab.obey([:draw(:undo)])
  expect lab.readings().gauge_at_stop == lab.battery.gauge() and lab.readings().slip() == 0
}

type Pause = Int where 0 <= it <= 3
type Act = press(Brush, grid.Column, grid.Row) | drag(grid.Column, grid.Row) | lift | undo

fn gesture_for(act: Act) -> Gesture {
  match act {
    :press(brush, x, y) => :press(brush, vec2(F32(x), F32(y)))
    :drag(x, y) => :drag(vec2(F32(x), F32(y)))
    :lift => :lift
    :undo => :undo
  }
}

fn Lab.materials(self) -> List<stock.Material> { @battery.lithium.cells.map(cell => cell.material) }

test "whatever is drawn in a rest, the slip is counted from the last change to any cell" (
  design: Design,
  turns: [(Act, Pause); 6],
) {
  set_time_limit(5m)
  var lab = after(design, [(80, second)])
  var counted_from = lab.battery.gauge()
  lab.obey([:set_rate(0)])
  for (act, pause) in turns {
    before = lab.materials()
    lab.obey([:draw(gesture_for(act))])
    if lab.materials() != before { counted_from = lab.battery.gauge() }
    expect lab.readings().gauge_at_stop == counted_from
    run_ticks(edit lab, pause * 3)
    expect lab.readings().gauge_at_stop == counted_from
  }
}
