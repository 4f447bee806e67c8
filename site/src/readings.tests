import ./designs { Design }
import ./helpers { after, battery_minute, lab_with, run_ticks, tick_battery }
import ./sketch

// Each situation that a run passes through, and the readings at its end.
fn story_of(design: Design, stages: [(Rate, Int)]) -> (List<Situation>, Readings) {
  var battery = Battery(design.sketch()), readings = Readings {}, story = List<Situation>()
  for (rate, minutes) in stages {
    for _ in 0..minutes * 4 {
      tick_battery(edit battery, 15, rate: rate)
      readings = readings.next(battery, rate)
      if story.last() != readings.situation() { story.push(readings.situation()) }
    }
  }

  (story, readings)
}

test "a rush plates and is throttled, and then the gauge slips" {
  (story, readings) = story_of(:mixed, [(60, 14), (0, 6)])
  expect story == [:rushing, :plating, :throttled, :slipping]
  expect readings.slip() > 10
  expect readings.tally.metal > 0 and readings.tally.total() == 1_500_000_000
}

test "a drain empties the skins, and then the gauge rebounds" {
  (story, readings) = story_of(:mixed, [(20, 15), (-40, 6), (0, 1)])
  expect story == [:gentle, :draining, :spent, :rebounding]
  expect readings.slip() < 0
}

test "small grains fill all the way, and settle" {
  (story, _) = story_of(:powder, [(20, 30), (0, 4)])
  expect story[0] == :gentle and story[story.size - 3..] == [:topping_off, :slipping, :settled]
}

expect story_of(:blank, [(60, 1)]).0 == [:no_graphite]
expect (percent(0.004), percent(0.666), percent(1)) == (0, 67, 100)

test "graphite that the liquid can't reach leaves the gauge wrong for good" {
  // A thin wall by the separator seals off a block at the back.
  shape = sketch.Sketch(at => sketch.Mark { depth: if at.x < 20 or at.x > 116 { 1 } else { -1 } })
  var battery = Battery(shape), readings = Readings {}
  for tick in 0..900 {
    rate: Rate = if tick < 200 { 10 } else { 0 }
    battery.tick(rate, :warm)
    if tick % 6 == 0 { readings = readings.next(battery, rate) }
  }

  expect readings.situation() == :out_of_reach
}

// A cell's last unit of metal leaves with none to snap off behind it.
test "a last unit of metal is neither empty skins nor an empty battery" {
  tally = Tally { metal: 1 }
  now = Readings { rate: -30, tally, is_pressure_capped: true, has_metal_on_skin: true }
  expect now.situation() == :draining
}

// The caption for a drain that's drawing all that it can.
fn drained_to(gauge: F64, graphite: Int) -> Situation {
  tally = Tally { graphite, dead: 500 }
  Readings { rate: -30, gauge, tally, is_pressure_capped: true }.situation()
}

test drained_to {
  0.156, 1 => :draining
  0.154, 1 => :spent
  0, 1     => :spent
  0, 0     => :empty
}

// The caption for a charge, when all but this much of a full battery's lithium is in its graphite.
fn when_full(dead: Int) -> Situation {
  tally = Tally { graphite: 1_000_000 - dead, dead, graphite_cells: 10 }
  Readings { rate: 10, tally, is_plating: true, is_held_back_by_metal: true }.situation()
}

expect [0, 499, 501].map(when_full) == [:full, :full, :full_and_worn]

test "a gauge that climbs while it's above the true charge isn't said to be slipping back" {
  lab = after(:boulders, [(60, 900), (-30, 150), (0, 60)])
  expect lab.readings().gauge > lab.readings().charge and lab.readings().slip() < -10
  expect lab.readings().situation() == :rebounding
}

test "whatever came before a rest, the caption says what the gauge is doing" {
  set_time_limit(2m)
  var lab = lab_with(each(:mixed, :boulders, :powder, :slab))
  for (rate, ticks) in [(Rate(80), 300), (-40, each(0, 20, 70, 150)), (80, each(0, 15))] {
    run_ticks(edit lab, ticks, rate: rate)
  }

  lab.obey([:set_rate(0)])
  var shown = lab.battery.gauge()
  for _ in 0..2 * battery_minute {
    lab.tick()
    rise = lab.readings().gauge - replace(edit shown, lab.readings().gauge)
    if rise == 0 { continue }
    match lab.readings().situation() {
      :slipping => expect rise < 0
      :rebounding => expect rise > 0

      // At ten readings a second, that's less than two points a second.
      :settled | :out_of_reach => expect rise.abs() < 0.002
      else => panic("That's no caption for a rest.")
    }
  }
}
