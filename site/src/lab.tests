import shading { vec2 }
import ./helpers { after, battery_minute, lab_with, press, run_ticks, stored }

// ## Commands

test "a command that changes no cell leaves a plated battery just as it was" {
  var lab = after(:mixed, [(80, 3 * battery_minute)])
  before = copy lab.battery.lithium
  lab.obey([each(:set_rate(0), :set_rate(-40), :start_demo, :draw(:lift), :draw(:undo))])
  expect lab.battery.in_metal() > 0 and lab.battery.lithium == before
}

test "emptying keeps the drawing, and starts the demo over" {
  var lab = lab_with(:blank)
  lab.obey([press(:grain, 3, vec2(40, 40))])
  run_ticks(edit lab, battery_minute)
  drawing = copy lab.easel.on_screen
  expect stored(lab.battery) > 0

  lab.obey([each(:empty, :new_battery)])
  expect lab.easel.on_screen == drawing and lab.easel.can_undo() and lab.mode == :demo(0)
  expect lab.battery.lithium == Battery(drawing).lithium
}

test "choosing an electrode can be undone, which brings back the drawing and its strokes" {
  var lab = lab_with(:blank)
  lab.obey([press(:grain, 3, vec2(40, 40)), :draw(:lift)])
  drawing = copy lab.easel.on_screen

  lab.obey([:load(:powder)])
  lab.obey([:draw(:undo)])
  expect lab.easel.on_screen == drawing
    and lab.battery.lithium.cells[40 * 128 + 40].material == :graphite
  lab.obey([:draw(:undo)])
  expect lab.battery.graphite_cells() == 0
}

// ## The demo

test "the demo rushes, rests, fills and drains, and then changes the electrode" {
  set_time_limit(2m)
  var lab = Lab()
  run_ticks(edit lab, 6 * battery_minute)
  expect lab.readings().situation() == :plating
  run_ticks(edit lab, 6 * battery_minute)
  expect lab.readings().situation() == :slipping
  run_ticks(edit lab, 31 * battery_minute)
  expect lab.readings().charge > 0.8
  run_ticks(edit lab, 23 * battery_minute)
  expect lab.readings().charge < 0.2 and lab.easel.on_screen == Design.mixed.sketch()
  run_ticks(edit lab, battery_minute)
  expect lab.easel.on_screen == Design.boulders.sketch() and lab.rate == 60
  expect not lab.easel.can_undo()
}

test "the demo never replaces an electrode that somebody drew or chose" {
  set_time_limit(2m)
  var lab = Lab()
  lab.obey([each(press(:grain, 3, vec2(40, 40)), :load(:powder))])
  theirs = copy lab.easel.on_screen
  run_ticks(edit lab, 67 * battery_minute)
  expect lab.mode is :demo(_) and lab.easel.on_screen == theirs
}

test "setting the rate ends the demo" {
  var lab = Lab()
  run_ticks(edit lab, 9 * battery_minute, rate: 15)
  expect lab.rate == 15 and lab.mode == :free_play
}

test "the demo's rests keep the charge, and nothing plates unless it's charging" {
  set_time_limit(2m)
  var lab = Lab(), resting_ticks = 0
  for _ in 0..67 * battery_minute {
    (before, metal) = (stored(lab.battery), lab.battery.in_metal())
    lab.tick()
    if lab.rate <= 0 { expect lab.battery.in_metal() <= metal }
    if lab.rate == 0 {
      expect stored(lab.battery) == before
      resting_ticks += 1
    }
  }

  expect resting_ticks == 17 * battery_minute
}

test "an undo with nothing to undo doesn't keep the demo on one electrode" {
  set_time_limit(2m)
  var lab = Lab()
  lab.obey([:draw(:undo)])
  run_ticks(edit lab, 67 * battery_minute)
  expect lab.easel.on_screen == Design.boulders.sketch()
}

test "the demo moves on after any commands that neither draw nor choose an electrode" (
  picks: [u8; 3],
) {
  set_time_limit(2m)
  harmless: List<Command> = [
    :draw(:undo),
    :draw(:lift),
    :draw(:drag(vec2(40, 40))),
    :set_rate(0),
    :empty,
    :start_pit_stop,
  ]

  var lab = Lab()
  lab.obey(picks.map(pick => harmless[Int(pick) % harmless.size]))
  lab.mode = :demo(66 * battery_minute)
  lab.tick()
  expect lab.easel.on_screen == Design.boulders.sketch()
}
