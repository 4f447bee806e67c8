// The whole battery, a tick at a time.
import ./charger { Drive, Rate, Status }
import ./grid { Spot, cell_count }
import ./network { Network }
import ./shares { Wish, share_out }
import ./sketch { Sketch }
import ./stock {
  Material, Stock, Weather, capacity, fullness, has_no_new_metal, has_same_dead, has_same_shape,
  is_redrawn,
}
import ./surfaces {
  is_traded, is_within_cold_intake, only_excess_plated, only_skin_metal_died, only_skin_plated,
}
import ./tally { Tally }
import ./ticks { ticks_per_hour }
import ./transport { Currents }

part trades

// `arrivals` says how much lithium reached each cell's surface in the last tick. It's negative
// where lithium left, and `weather` is what that tick ran in. `charger` is only for the caption.
pub type Battery {
  pub readonly lithium: Stock,
  pub readonly network: Network,
  pub readonly currents: Currents = Currents(),
  pub readonly arrivals: List<Int> = List.filled(cell_count, 0),
  pub readonly weather: Weather = :warm,
  pub readonly charger: Status = Status {},
} where arrivals.size == cell_count
  claim @network.fits(@lithium.cells)

// An empty battery, whose graphite has this shape.
pub fn Battery.new(shape: Sketch) -> Battery {
  claim result.has_shape(shape) and result.lithium.stored() == 0
  claim every cell in result.lithium.cells { cell.metal == 0 and cell.dead == 0 }

  var lithium = Stock()
  for spot in 0..cell_count { lithium.renew(spot, material_in(shape, spot)) }
  network = Network(lithium.cells)
  Battery { lithium, network }
}

pub spec fn Battery.has_shape(self, shape: Sketch) -> Bool {
  every spot in 0..cell_count {
    (@lithium.cells[spot].material == :graphite) == shape.is_graphite(spot)
  }
}

fn material_in(shape: Sketch, spot: Spot) -> Material {
  if shape.is_graphite(spot) { :graphite } else { :liquid }
}

// The same battery with no charge. It's as good as new, but for its dead lithium.
pub fn Battery.emptied(self) -> Battery {
  claim result.lithium.stored() == 0 and has_same_dead(@lithium, result.lithium)

  var lithium = @lithium
  lithium.empty()
  Battery { lithium, network: @network }
}

// Follows a change to the sketch. Cells that are still of the same material keep what they hold.
// Returns whether any cell changed.
pub fn Battery.reshape(edit self, shape: Sketch) -> ignorable Bool {
  claim result == not has_same_shape(old @lithium, @lithium)
  claim has_no_new_metal(old @lithium, @lithium)
  claim @has_shape(shape) and is_redrawn(old @lithium, @lithium)
  claim never panics
  claim terminates

  var is_changed = false
  for spot in 0..cell_count {
    invariant is_changed == not has_same_shape(old @lithium, @lithium)

    material = material_in(shape, spot)
    if @lithium.cells[spot].material == material { continue }
    @lithium.renew(spot, material)
    is_changed = true
  }

  @network = Network(@lithium.cells)
  for spot in 0..cell_count {
    if not @network.is_open[spot] { @currents.stop_at(spot) }
  }

  is_changed
}

pub fn Battery.tick(edit self, rate: Rate, weather: Weather) {
  // Metal only plates where lithium arrived faster than the surface could take it, and no more
  // plates than the excess.
  claim only_excess_plated(old @lithium, @lithium, @arrivals, weather)

  // The record of arrivals is true of every cell. Make just the trades that it lists, let the
  // lithium spread, and you have the battery as it is now. The spreading knows nothing of the
  // weather, and in the cold no surface took more than a thirty-second of its room in the trades.
  claim any midway: Stock {
    is_traded(old @lithium, midway, @network, @arrivals, rate < 0, weather)
      and (weather == :warm or is_within_cold_intake(old @lithium, midway))
      and @network.fits(midway.cells)
      and @lithium == after_spreading(midway, old @currents, @network)
  }

  // Metal only plates on skin, and a sealed pore has no part in anything.
  claim only_skin_plated(old @lithium, @lithium, old @network, weather)
  claim @network.keeps_sealed(old @lithium, @lithium)
  claim identical(@network, old @network)

  // Lithium dies only in a drain, from a skin's metal, and never more than that cell gave its pore.
  // No tick revives it or moves it.
  claim only_skin_metal_died(old @lithium, @lithium, @network, @arrivals)
  claim if rate >= 0 { has_same_dead(old @lithium, @lithium) }

  // Resting a battery or using it never plates it.
  claim if rate <= 0 { has_no_new_metal(old @lithium, @lithium) }

  // However hard it's charged, a battery that has reached its limit of metal plates no more.
  claim if (old self).has_reached_metal_limit() { has_no_new_metal(old @lithium, @lithium) }

  // A resting battery neither gains nor loses charge.
  claim if rate == 0 { @lithium.stored() == (old @lithium).stored() }

  // A full battery takes no more, at any rate, and charging it keeps the charge as a rest does.
  claim if (old self).is_full() { @lithium.taken_up() <= (old @lithium).taken_up() }
  claim if (old self).is_full() and rate > 0 {
    @lithium.stored() == (old @lithium).stored() and has_no_new_metal(old @lithium, @lithium)
  }

  // No drain runs more than 0.05C over its rate, by what the electrode loses or by the record of
  // arrivals, which the meter shows.
  claim if rate < 0 {
    (old self).is_within_rate((old @lithium).taken_up() - @lithium.taken_up(), rate)
      and (old self).is_within_rate(-@arrivals.sum(), rate)
  }

  claim never panics
  claim terminates

  // The charger decides how hard to press. It lets a full battery rest, instead of charging it.
  tally = Tally.of(@lithium)
  allowed = if tally.is_full() { min(rate, 0) } else { rate }
  drive = charger.drive(@lithium, @network, tally, allowed)
  @weather = weather
  @charger.follow(drive, @lithium, @network, tally, weather)

  // Lithium crosses the grains' surfaces.
  @trade(drive, tally)
  prove is_traded(old @lithium, @lithium, @network, @arrivals, rate < 0, weather)
  prove weather == :warm or is_within_cold_intake(old @lithium, @lithium)

  // It spreads through the graphite, and then through the liquid.
  transport.seep(edit @lithium, @network)
  @currents.flow(edit @lithium, @network)
}

// The metal is at least 15% of what the graphite could hold, as it's drawn now.
pub spec fn Battery.has_reached_metal_limit(self) -> Bool {
  could_hold = @lithium.cells.count(cell => cell.material == :graphite) * capacity
  @lithium.cells.sum(cell => cell.metal) * 100 >= could_hold * 15
}

// Graphite, metal and dead lithium together reach what the graphite could hold.
pub spec fn Battery.is_full(self) -> Bool {
  @lithium.taken_up() >= @lithium.cells.count(cell => cell.material == :graphite) * capacity
}

// Losing this many units in a tick is at most 0.05C over a drain's rate. 1C would take all that the
// graphite could hold in 3,600 ticks, and a rate is in tenths of C.
pub spec fn Battery.is_within_rate(self, lost: Int, rate: Rate) -> Bool {
  could_hold = @lithium.cells.count(cell => cell.material == :graphite) * capacity
  lost * 3600 * 100 <= (-rate * 10 + 5) * could_hold
}

// A charging tick that begins full is just a rest.
pub proof fn full_charge_is_a_rest(battery: Battery, rate: Rate, weather: Weather) {
  claim if battery.is_full() and rate > 0 {
    identical(after_tick(battery, rate, weather), after_tick(battery, 0, weather))
  }
}

// This is for claims, which can't edit anything.
pub fn after_tick(take battery: Battery, rate: Rate, weather: Weather) -> Battery {
  battery.tick(rate, weather)
  battery
}

// What spreading alone makes of the lithium. It's for claims, which can't edit anything.
fn after_spreading(take lithium: Stock, take currents: Currents, network: Network) -> Stock {
  proved require network.fits(lithium.cells)

  transport.seep(edit lithium, network)
  currents.flow(edit lithium, network)
  lithium
}

// ## Measurements

pub fn Battery.graphite_cells(self) -> grid.CellCount {
  @lithium.cells.count(cell => cell.material == :graphite)
}

pub fn Battery.could_hold(self) -> stock.Units { @graphite_cells() * capacity }

pub fn Battery.in_graphite(self) -> Int {
  @lithium.cells.sum(cell => if cell.material == :graphite { cell.lithium } else { 0 })
}

pub fn Battery.in_metal(self) -> Int { @lithium.cells.sum(cell => cell.metal) }

pub fn Battery.in_dead(self) -> Int { @lithium.cells.sum(cell => cell.dead) }

pub fn Battery.has_metal_on_skin(self) -> Bool {
  @network.skin.any(surface => @lithium.cells[surface.grain].metal > 0)
}

// How full the graphite really is, from 0.0 to 1.0.
pub fn Battery.charge(self) -> F64 { fullness(@in_graphite(), @graphite_cells()) }

// How full it seems. A gauge goes by voltage, which only depends on the grains' skins.
pub fn Battery.gauge(self) -> F64 {
  fullness(@network.skin.sum(surface => @lithium.cells[surface.grain].lithium), @network.skin.size)
}

// The rate that really flowed in the last tick, in C.
pub fn Battery.current(self) -> F64 {
  fullness(@arrivals.sum(), @graphite_cells()) * F64(ticks_per_hour)
}
