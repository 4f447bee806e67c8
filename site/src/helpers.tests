// Helpers for the tests that don't open the page. They all count time in ticks.
import ./battery { Battery }
import ./charger { Rate, ticks_per_minute }
import ./designs { Design }
import ./grid { cell_count }
import ./lab { Lab }
import ./stock { Stock, Weather }

// ## Running

// A second on the page is a minute in the battery.
pub const second = 60
pub const battery_minute = ticks_per_minute

// With a rate, it sets the dial first.
pub fn run_ticks(edit lab: Lab, ticks: Int, rate: Rate? = none) {
  if rate is some(chosen) { lab.obey([:set_rate(chosen)]) }
  for _ in 0..ticks { lab.tick() }
}

// The same for a warm battery that isn't in a lab.
pub fn tick_battery(edit battery: Battery, ticks: Int, rate: Rate) {
  for _ in 0..ticks { battery.tick(rate, :warm) }
}

// A lab with a new battery. The demo drives it until a rate is set.
pub fn lab_with(design: Design, weather: Weather = :warm) -> Lab {
  var lab = Lab()
  lab.obey([:load(design), :set_weather(weather)])
  lab
}

// That lab, once it has run at each of these rates for so many ticks.
pub fn after(design: Design, stages: [(Rate, Int)], weather: Weather = :warm) -> Lab {
  var lab = lab_with(design, weather)
  for (rate, ticks) in stages { run_ticks(edit lab, ticks, rate: rate) }
  lab
}

// ## Shapes

// A stock with graphite wherever `is_graphite` says, and fresh liquid elsewhere.
pub fn stock_with(is_graphite: fn(Int, Int) -> Bool) -> Stock {
  var lithium = Stock()
  for spot in 0..cell_count {
    is_solid = is_graphite(grid.column_of(spot), grid.row_of(spot))
    lithium.renew(spot, if is_solid { :graphite } else { :liquid })
  }

  lithium
}
