// How fast a drain runs.
import shading { vec2 }
import ./designs { Design }
import ./easel { Brush }
import ./grid
import ./helpers {
  after, battery_minute, lab_with, run_ticks, second, stroke, taken_up, tick_battery,
}
import ./lab { Command }
import ./stock { Weather }

test "a drain runs at the rate that's asked for while the skins last" {
  var battery = after(:mixed, [(20, 10 * battery_minute)]).battery
  tick_battery(edit battery, battery_minute, rate: -20)
  expect -2.02 < battery.current() < -1.98 and 0.299 < battery.charge() < 0.301
}

fn stroke_along(row: grid.Row, brush: Brush) -> List<Command> {
  y = F32(row) + 0.5
  stroke(brush.tool, brush.size, vec2(0.5, y), vec2(119.5, y))
}

test "a cold drain holds its rate while a new, empty grain catches up" {
  set_time_limit(2m)
  var lab = after(:powder, [(10, 60 * second)])
  lab.obey([:set_weather(:cold)])
  run_ticks(edit lab, second / 2, rate: -5)
  lab.obey(stroke_along(40, Brush { tool: :grain, size: 3 }))
  for _ in 0..2 * second {
    lab.tick()
    expect -0.55 < lab.battery.current() < -0.35 and lab.battery.in_metal() == 0
  }
}

test "a cold drain that's cut back to its rate gives these figures to the unit" {
  set_time_limit(2m)
  var lab = after(:powder, [(10, 60 * second)])
  lab.obey([:set_weather(:cold), :set_rate(-5)])
  lab.obey(stroke(:grain, 3, vec2(12.5, 40.5), vec2(108.5, 40.5)))
  expect lab.battery.in_graphite() == 500_512_702
  run_ticks(edit lab, 2 * second)
  expect lab.battery.in_graphite() == 490_935_140
}

type Drain = Int where -40 <= it <= -1

test "in either weather, and whatever is drawn, no drain runs more than 0.05C over its rate" (
  design: Design,
  weather: Weather,
  turns: [(Brush, grid.Row, Drain); 2],
) {
  set_time_limit(5m)
  var lab = lab_with(design, weather)
  run_ticks(edit lab, 3 * second, rate: 80)
  for (brush, row, rate) in turns {
    lab.obey(stroke_along(row, brush))
    for _ in 0..5 {
      before = taken_up(lab.battery)
      run_ticks(edit lab, 1, rate: rate)
      left = before - taken_up(lab.battery)
      expect left * 3600 * 100 <= (5 - 10 * rate) * lab.battery.could_hold()
      expect -lab.battery.current() <= F64(-rate) / 10 + 0.05
    }
  }
}
