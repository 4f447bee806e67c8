// The charger. It can't see inside the grains, so it just presses as hard as it takes to drive the
// current that was asked for, up to a cap. Pressure stands for voltage, and is measured as the
// amount of lithium at which a cell of skin would push back equally hard. Unlike a real charger, it
// also knows how much metal has plated, and keeps that to a limit.
import ./grid
import ./network { Network }
import ./stock { Cell, Stock, Weather, capacity, fullness }
import ./tally { Tally }
import ./ticks { ticks_per_hour }

// A charging rate in tenths of C, where 1C would fill the graphite in an hour. A negative rate
// drains it.
pub type Rate = Int where -40 <= it <= 80

// A real charger caps the voltage between the two electrodes. While the cathode is still well
// stocked, that leaves it free to press harder than even full graphite pushes back.
const headroom = 0.15
const headroom_ends_at = 0.75

// The charger has no thermometer, so in any weather it expects a surface to respond as a warm one.
const response_divisor = Weather.warm.intake_divisor

// A pore that has only this much lithium left passes on half of the pressure.
const half_starved = 20_000.0

// How the charger presses in one tick, to drive a current of `rate`. `pressure` is felt at the best
// fed surface, and `best_supply` is that surface's `supply_from`. `may_plate` is false in a rest,
// in a drain, and when there's too much metal already.
pub data Drive {
  rate: Rate,
  pressure: stock.Units,
  best_supply: F64,
  is_pressure_capped: Bool,
  may_plate: Bool,
}

// With this much metal, the charger sends no surface more than it can take, so no more plates.
fn metal_limit(tally: Tally) -> Int { tally.could_hold() * 15 / 100 }

fn units_per_tick(rate: Rate, graphite_cells: grid.CellCount) -> Int {
  rate * graphite_cells * capacity / (10 * ticks_per_hour)
}

fn supply_from(in_pore: Size) -> F64 { F64(in_pore) / (F64(in_pore) + half_starved) }

pub fn drive(lithium: Stock, network: Network, tally: Tally, rate: Rate) -> Drive {
  claim result.rate == rate
  claim result.may_plate == (rate > 0 and tally.metal < metal_limit(tally))
  claim if rate <= 0 { result.pressure <= capacity }

  var best_supply = 0.001, all_supply = 0.001, in_skin = 0
  for surface in network.skin {
    supply = supply_from(lithium.cells[surface.pore].lithium)
    best_supply = max(best_supply, supply)
    all_supply += supply
    in_skin += lithium.cells[surface.grain].lithium
  }

  // This is `Drive.pressed`, added up over the skin and solved for the pressure.
  current = units_per_tick(rate, tally.graphite_cells)
  needed = (F64(current * response_divisor + in_skin) * best_supply / all_supply).to_int_clamped()
  cap = if rate > 0 { pressure_cap(tally) } else { capacity }
  pressure = needed.clamp(0, cap)
  may_plate = rate > 0 and tally.metal < metal_limit(tally)
  Drive { rate, pressure, best_supply, is_pressure_capped: needed < 0 or needed > cap, may_plate }
}

fn pressure_cap(tally: Tally) -> Int {
  charge = fullness(tally.graphite, tally.graphite_cells)
  extra = F64(capacity) * headroom * (headroom_ends_at - charge)
  capacity + extra.to_int_clamped(0, capacity)
}

// How much lithium the pressure would send to a cell of skin in one tick, or draw from it if that's
// negative. A pore that's running short passes on less of it.
fn Drive.pressed(self, in_pore: Size, in_skin: stock.Units) -> Int {
  reaching = (F64(@pressure) * supply_from(in_pore) / @best_supply).to_int_clamped(0, @pressure)
  (reaching - in_skin) / response_divisor
}

// How much is really sent or drawn. A cut only affects the cells that would plate, since lowering
// the pressure for all would draw lithium back out of the ones that are poorly fed.
pub fn Drive.wanted(self, in_pore: Size, skin: Cell, weather: Weather) -> Int {
  claim result <= max(@pressure - skin.lithium, 0) / 16
  claim @may_plate or result <= skin.intake(weather)
  claim result >= -skin.lithium

  // Short of a cut, the weather changes nothing that's sent, and it never changes what's drawn.
  spec full = @pressed(in_pore, skin.lithium)
  claim if @may_plate or full <= 0 { result == full }
  claim if weather == :warm and @pressure <= capacity { result == full }

  pressed = @pressed(in_pore, skin.lithium)
  if @may_plate { pressed } else { min(pressed, skin.intake(weather)) }
}

// How much the fuller cells of skin give, of all that they `offered`, once the emptier ones have
// `taken` so much. A rest gives back exactly that. A drain's pressure counts on the emptier ones
// taking more than a cold surface can, so if it would run 0.05C over its rate, or more, it's cut
// back to that rate.
pub fn Drive.most_given(self, offered: stock.Units, taken: Size, tally: Tally) -> stock.Units {
  if @rate > 0 { return offered }
  if @rate == 0 { return taken }

  asked = -units_per_tick(@rate, tally.graphite_cells)
  leeway = units_per_tick(1, tally.graphite_cells) / 2
  if offered - taken >= asked + leeway { taken + asked } else { offered }
}

// ## For the caption

// What was slowing the charger in the last tick. No lithium moves by this. The pressure is capped
// when the rate needs more than the charger can press or draw, and the charger is held back by
// metal while it would plate but for the limit.
pub data Status { is_pressure_capped: Bool = false, is_held_back_by_metal: Bool = false }

// Call this before the tick moves any lithium.
pub fn Status.follow(
  edit self,
  drive: Drive,
  lithium: Stock,
  network: Network,
  tally: Tally,
  weather: Weather,
) {
  @is_pressure_capped = drive.is_pressure_capped
  @is_held_back_by_metal = drive.rate > 0
    and (not drive.may_plate or (@is_held_back_by_metal and is_near_metal_limit(tally)))
    and drive.is_hard_enough_to_plate(lithium, network, weather)
}

// Metal keeps soaking in, so between two cuts it dips just under its limit and is made up again.
fn is_near_metal_limit(tally: Tally) -> Bool { tally.metal >= metal_limit(tally) * 999 / 1000 }

// In the warm, that takes more pressure than full graphite pushes back with. In the cold it takes
// less, by how full each cell of skin is.
fn Drive.is_hard_enough_to_plate(self, lithium: Stock, network: Network, weather: Weather) -> Bool {
  @pressure > capacity or network.skin.any(surface => {
    (pore, skin) = (lithium.cells[surface.pore], lithium.cells[surface.grain])
    @pressed(pore.lithium, skin.lithium) > skin.intake(weather)
  })
}
