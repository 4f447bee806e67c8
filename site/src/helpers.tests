// Helpers for the tests that don't open the page. They all count time in ticks.
import shading { Vec2, vec2 }
import ./battery { Battery }
import ./charger { Rate }
import ./designs { Design }
import ./easel { Brush, BrushSize, Tool }
import ./grid { cell_count }
import ./lab { Command, Lab }
import ./sketch { Grain, Sketch }
import ./stock { Stock, Weather }
import ./ticks { ticks_per_minute, ticks_per_second }

// ## Running

// A second on the page is a minute in the battery.
pub const second = ticks_per_second
pub const battery_minute = ticks_per_minute

// With a rate, it sets the dial first.
pub fn run_ticks(edit lab: Lab, ticks: Int, rate: Rate? = none) {
  if rate is some(chosen) { lab.obey([:set_rate(chosen)]) }
  for _ in 0..ticks { lab.tick() }
}

// The same for a warm battery that isn't in a lab.
pub fn tick_battery(edit battery: Battery, ticks: Int, rate: Rate) {
  for _ in 0..ticks { battery.tick(rate, :warm) }
}

// A lab with a new battery. The demo drives it until a rate is set.
pub fn lab_with(design: Design, weather: Weather = :warm) -> Lab {
  var lab = Lab()
  lab.obey([:load(design), :set_weather(weather)])
  lab
}

// That lab, once it has run at each of these rates for so many ticks.
pub fn after(design: Design, stages: [(Rate, Int)], weather: Weather = :warm) -> Lab {
  var lab = lab_with(design, weather)
  for (rate, ticks) in stages { run_ticks(edit lab, ticks, rate: rate) }
  lab
}

// ## Measuring

pub fn graphite_and_metal(battery: Battery) -> (Int, Int) {
  (battery.in_graphite(), battery.in_metal())
}

pub fn stored(battery: Battery) -> Int { battery.in_graphite() + battery.in_metal() }

pub fn taken_up(battery: Battery) -> Int { stored(battery) + battery.in_dead() }

// ## Drawing

// Begins a stroke, and doesn't let go.
pub fn press(tool: Tool, size: BrushSize, at: Vec2) -> Command {
  :draw(:press(Brush { tool, size }, at))
}

// A whole stroke, in one move.
pub fn stroke(tool: Tool, size: BrushSize, from: Vec2, to: Vec2) -> List<Command> {
  [press(tool, size, from), :draw(:drag(to)), :draw(:lift)]
}

// Cuts upright channels, which reach six cells past this column.
pub fn erase_up_to(edit lab: Lab, column: Int) {
  for back in 0..=column by 5 {
    x = F32(column - back)
    lab.obey(stroke(:channel, 6, vec2(x, -9), vec2(x, 89)))
  }
}

// Draws a separate grain straight onto a sketch, through each of these places in turn.
pub fn add_grain(edit drawing: Sketch, path: [Vec2], radius: F32) {
  var grain = Grain()
  drawing.count_stroke()
  for to in 1..path.size {
    drawing.draw_grain(edit grain, path[to - 1], path[to], radius)
  }
}

pub fn has_graphite_at(drawing: Sketch, column: grid.Column, row: grid.Row) -> Bool {
  drawing.is_graphite(grid.spot_at(column, row))
}

// A stock with graphite wherever `is_graphite` says, and fresh liquid elsewhere.
pub fn stock_with(is_graphite: fn(Int, Int) -> Bool) -> Stock {
  var lithium = Stock()
  for spot in 0..cell_count {
    is_solid = is_graphite(grid.column_of(spot), grid.row_of(spot))
    lithium.renew(spot, if is_solid { :graphite } else { :liquid })
  }

  lithium
}
