// The whole battery, a tick at a time.
import ./charger { Drive, Rate }
import ./grid { Spot, cell_count }
import ./network { Network }
import ./shares { Wish, share_out }
import ./sketch { Sketch }
import ./stock {
  Material, Stock, Weather, capacity, fullness, has_no_new_metal, has_same_dead, has_same_shape,
  is_redrawn,
}
import ./surfaces {
  is_traded, is_within_cold_intake, only_excess_plated, only_skin_metal_died, only_skin_plated,
}
import ./tally { Tally }
import ./transport { Currents }

// `arrivals` says how much lithium reached each cell's surface in the last tick. It's negative
// where lithium left, and `weather` is what that tick ran in. `is_held_back` says that the charger
// is holding the metal at about its limit.
pub type Battery {
  pub readonly lithium: Stock,
  pub readonly network: Network,
  pub readonly currents: Currents = Currents(),
  pub readonly arrivals: List<Int> = List.filled(cell_count, 0),
  pub readonly weather: Weather = :warm,
  pub readonly is_at_limit: Bool = false,
  pub readonly is_held_back: Bool = false,
} where arrivals.size == cell_count
  claim @network.fits(@lithium.cells)

// An empty battery, whose graphite has this shape.
pub fn Battery.new(shape: Sketch) -> Battery {
  claim result.has_shape(shape) and result.lithium.stored() == 0
  claim every cell in result.lithium.cells { cell.metal == 0 and cell.dead == 0 }

  var lithium = Stock()
  for spot in 0..cell_count { lithium.renew(spot, material_in(shape, spot)) }
  network = Network(lithium.cells)
  Battery { lithium, network }
}

pub spec fn Battery.has_shape(self, shape: Sketch) -> Bool {
  every spot in 0..cell_count {
    (@lithium.cells[spot].material == :graphite) == shape.is_graphite(spot)
  }
}

fn material_in(shape: Sketch, spot: Spot) -> Material {
  if shape.is_graphite(spot) { :graphite } else { :liquid }
}

// The same battery with no charge. It's as good as new, but for its dead lithium.
pub fn Battery.emptied(self) -> Battery {
  claim result.lithium.stored() == 0 and has_same_dead(@lithium, result.lithium)

  var lithium = @lithium
  lithium.empty()
  Battery { lithium, network: @network }
}

// Follows a change to the sketch. Cells that are still of the same material keep what they hold.
// Returns whether any cell changed.
pub fn Battery.reshape(edit self, shape: Sketch) -> ignorable Bool {
  claim result == not has_same_shape(old @lithium, @lithium)
  claim has_no_new_metal(old @lithium, @lithium)
  claim @has_shape(shape) and is_redrawn(old @lithium, @lithium)
  claim never panics
  claim terminates

  var is_changed = false
  for spot in 0..cell_count {
    invariant is_changed == not has_same_shape(old @lithium, @lithium)

    material = material_in(shape, spot)
    if @lithium.cells[spot].material == material { continue }
    @lithium.renew(spot, material)
    is_changed = true
  }

  @network = Network(@lithium.cells)
  for spot in 0..cell_count {
    if not @network.is_open[spot] { @currents.stop_at(spot) }
  }

  is_changed
}

pub fn Battery.tick(edit self, rate: Rate, weather: Weather) {
  // Metal only plates where lithium arrived faster than the surface could take it, and no more
  // plates than the excess.
  claim only_excess_plated(old @lithium, @lithium, @arrivals, weather)

  // The record of arrivals is true of every cell. Make just the trades that it lists, let the
  // lithium spread, and you have the battery as it is now. The spreading knows nothing of the
  // weather, and in the cold no surface took more than a thirty-second of its room in the trades.
  claim any midway: Stock {
    is_traded(old @lithium, midway, @network, @arrivals, rate < 0, weather)
      and (weather == :warm or is_within_cold_intake(old @lithium, midway))
      and @network.fits(midway.cells)
      and @lithium == after_spreading(midway, old @currents, @network)
  }

  // Metal only plates on skin, and a sealed pore has no part in anything.
  claim only_skin_plated(old @lithium, @lithium, old @network, weather)
  claim @network.keeps_sealed(old @lithium, @lithium)
  claim identical(@network, old @network)

  // Lithium dies only in a drain, from a skin's metal, and never more than that cell gave its pore.
  // No tick revives it or moves it.
  claim only_skin_metal_died(old @lithium, @lithium, @network, @arrivals)
  claim if rate >= 0 { has_same_dead(old @lithium, @lithium) }

  // Resting a battery or using it never plates it.
  claim if rate <= 0 { has_no_new_metal(old @lithium, @lithium) }

  // However hard it's charged, a battery that has reached its limit of metal plates no more.
  claim if (old self).has_reached_metal_limit() { has_no_new_metal(old @lithium, @lithium) }

  // A resting battery neither gains nor loses charge.
  claim if rate == 0 { @lithium.stored() == (old @lithium).stored() }

  // A full battery takes no more, at any rate, and charging it keeps the charge as a rest does.
  claim if (old self).is_full() { @lithium.taken_up() <= (old @lithium).taken_up() }
  claim if (old self).is_full() and rate > 0 {
    @lithium.stored() == (old @lithium).stored() and has_no_new_metal(old @lithium, @lithium)
  }

  // No drain runs more than 0.05C over its rate, by what the electrode loses or by the record of
  // arrivals, which the meter shows.
  claim if rate < 0 {
    (old self).is_within_rate((old @lithium).taken_up() - @lithium.taken_up(), rate)
      and (old self).is_within_rate(-@arrivals.sum(), rate)
  }

  claim never panics
  claim terminates

  tally = Tally.of(@lithium)
  is_full = tally.is_full()
  prove is_full == (old self).is_full()
  allowed = if is_full { min(rate, 0) } else { rate }
  drive = charger.drive(@lithium, @network, tally, allowed)
  (@weather, @is_at_limit) = (weather, drive.is_at_limit)
  is_limited = not drive.may_plate or (@is_held_back and charger.is_near_limit(tally))
  @is_held_back =
    allowed > 0 and is_limited and drive.is_hard_enough_to_plate(@lithium, @network, weather)
  if rate == 0 or is_full {
    @even_out_skin(drive, allowed)
  } else {
    taken = @feed_skin(drive)
    prove @has_traded_from(old @lithium, rate < 0)
    @drain_skin(@offers(drive), taken, rate)
  }

  prove is_traded(old @lithium, @lithium, @network, @arrivals, rate < 0, weather)
  prove weather == :warm or is_within_cold_intake(old @lithium, @lithium)
  transport.seep(edit @lithium, @network)
  @currents.flow(edit @lithium, @network)
}

// The metal is at least 15% of what the graphite could hold, as it's drawn now.
pub spec fn Battery.has_reached_metal_limit(self) -> Bool {
  could_hold = @lithium.cells.count(cell => cell.material == :graphite) * capacity
  @lithium.cells.sum(cell => cell.metal) * 100 >= could_hold * 15
}

// Graphite, metal and dead lithium together reach what the graphite could hold.
pub spec fn Battery.is_full(self) -> Bool {
  @lithium.taken_up() >= @lithium.cells.count(cell => cell.material == :graphite) * capacity
}

// Losing this many units in a tick is at most 0.05C over a drain's rate. 1C would take all that the
// graphite could hold in 3,600 ticks, and a rate is in tenths of C.
pub spec fn Battery.is_within_rate(self, lost: Int, rate: Rate) -> Bool {
  could_hold = @lithium.cells.count(cell => cell.material == :graphite) * capacity
  lost * 3600 * 100 <= (-rate * 10 + 5) * could_hold
}

// A charging tick that begins full is just a rest.
pub proof fn full_charge_is_a_rest(battery: Battery, rate: Rate, weather: Weather) {
  claim if battery.is_full() and rate > 0 {
    identical(after_tick(battery, rate, weather), after_tick(battery, 0, weather))
  }
}

// This is for claims, which can't edit anything.
pub fn after_tick(take battery: Battery, rate: Rate, weather: Weather) -> Battery {
  battery.tick(rate, weather)
  battery
}

// What spreading alone makes of the lithium. It's for claims, which can't edit anything.
fn after_spreading(take lithium: Stock, take currents: Currents, network: Network) -> Stock {
  proved require network.fits(lithium.cells)

  transport.seep(edit lithium, network)
  currents.flow(edit lithium, network)
  lithium
}

// The record of arrivals accounts for all that has changed since `start`.
spec fn Battery.has_traded_from(self, start: Stock, is_drain: Bool) -> Bool {
  is_traded(start, @lithium, @network, @arrivals, is_drain, @weather)
}

// Returns how much the skin was sent.
fn Battery.feed_skin(edit self, drive: Drive) -> Size {
  claim result == @arrivals.sum() == @lithium.taken_up() - (old @lithium).taken_up()
  claim @has_traded_from(old @lithium, false)
  claim every spot in 0..cell_count { @arrivals[spot] >= 0 }
  claim only_excess_plated(old @lithium, @lithium, @arrivals, @weather)
  claim only_skin_plated(old @lithium, @lithium, @network, @weather)
  claim @network.keeps_sealed(old @lithium, @lithium)
  claim if not drive.may_plate { has_no_new_metal(old @lithium, @lithium) }

  @arrivals.fill(0)
  var taken = 0
  for grain in 0..cell_count {
    invariant 0 <= taken <= grain * stock.supply
    invariant taken == @arrivals.sum() == @lithium.taken_up() - (old @lithium).taken_up()
    invariant @has_traded_from(old @lithium, false)
    invariant every spot in grain..cell_count { @arrivals[spot] == 0 }

    // A grain that hasn't had its turn is untouched, so it can take what it could at the start.
    invariant every spot in grain..cell_count {
      if (old @lithium).cells[spot].material == :graphite {
        @lithium.cells[spot] == (old @lithium).cells[spot]
      } else {
        @lithium.cells[spot].material == :liquid
      }
    }

    pore = @network.feeders[grain] else continue
    @arrivals[grain] = @lithium.deliver(pore, grain, @wanted(drive, pore, grain), @weather)
    taken += @arrivals[grain]
  }

  taken
}

// What the pressure would draw from each cell of skin that hasn't just been fed. They go by turns,
// so each feels what those before it would have given to its pore.
fn Battery.offers(self, drive: Drive) -> List<Wish> {
  claim result.size == @network.skin.size
  claim every i in 0..result.size {
    result[i] <= @in_skin(i) and (result[i] == 0 or @arrived_at(i) == 0)
  }

  var offers = List<Wish>(), given = List.filled(cell_count, 0)
  for index, surface in @network.skin {
    invariant offers.size == index and given.size == cell_count

    (pore, grain) = (surface.pore, surface.grain)
    in_pore = @lithium.cells[pore].lithium + given[pore]
    wanted = drive.wanted(in_pore, @lithium.cells[grain], @weather)
    offer = if @arrivals[grain] == 0 { max(-wanted, 0) } else { 0 }
    offers.push(offer)
    given[pore] += offer
  }

  offers
}

// The fuller cells give what they offer, or in a drain as much of it as keeps to the rate.
fn Battery.drain_skin(edit self, offers: [Wish], taken: Size, rate: Rate) {
  proved require offers.size == @network.skin.size
  proved require every i in 0..offers.size { offers[i] <= @in_skin(i) }
  proved require every i in 0..offers.size { offers[i] == 0 or @arrived_at(i) == 0 }
  proved require taken == @arrivals.sum()
  claim @lithium.taken_up() - (old @lithium).taken_up() == @arrivals.sum() - taken
  claim if taken <= offers.sum() { @arrivals.sum() <= 0 }
  claim if rate < 0 { (old self).is_within_rate(-@arrivals.sum(), rate) }
  claim every start: Stock {
    if (old self).has_traded_from(start, rate < 0) { @has_traded_from(start, rate < 0) }
  }

  claim every spot in 0..cell_count { max(@arrivals[spot], 0) == max((old @arrivals)[spot], 0) }
  claim has_no_new_metal(old @lithium, @lithium)
  claim @network.keeps_sealed(old @lithium, @lithium)

  given = charger.most_given(offers.sum(), taken, rate, @graphite_cells())
  @give_to_pores(share_out(given, offers), rate < 0)
}

// The charger's pressure only balances the skin roughly, which is no good when no current flows at
// all, or when the battery is full. So then the emptier cells take no more than the fuller ones
// offer. Those give up exactly what was taken, or in a drain what keeps to its rate.
fn Battery.even_out_skin(edit self, drive: Drive, rate: Rate) {
  proved require not drive.may_plate
  spec is_drain = rate < 0
  claim @has_traded_from(old @lithium, is_drain)
  claim is_drain or @lithium.stored() == (old @lithium).stored()
  claim @lithium.taken_up() <= (old @lithium).taken_up()
  claim @arrivals.sum() == @lithium.taken_up() - (old @lithium).taken_up()
  claim if is_drain { (old self).is_within_rate(-@arrivals.sum(), rate) }
  claim has_no_new_metal(old @lithium, @lithium)
  claim @network.keeps_sealed(old @lithium, @lithium)

  var asks = List<Wish>(), offers = List<Wish>()
  for index, surface in @network.skin {
    invariant asks.size == index and offers.size == index
    invariant every i in 0..index { offers[i] <= @in_skin(i) }
    invariant every i in 0..index {
      asks[i] <= @intake_at(i) and (asks[i] == 0 or offers[i] == 0)
    }

    wanted = @wanted(drive, surface.pore, surface.grain)
    asks.push(max(wanted, 0))
    offers.push(max(-wanted, 0))
  }

  @arrivals.fill(0)
  taken = @take_from_pores(share_out(offers.sum(), asks))
  prove every spot in 0..cell_count { @arrivals[spot] >= 0 }
  prove @has_traded_from(old @lithium, is_drain)
  if rate < 0 {
    @drain_skin(offers, taken, rate)
  } else {
    @give_to_pores(share_out(taken, offers), false)
  }
}

// The lithium in one cell of skin, by its place in the network's list.
spec fn Battery.in_skin(self, index: Int) -> Int {
  @lithium.cells[@network.skin[index].grain].lithium
}

spec fn Battery.intake_at(self, index: Int) -> Int {
  @lithium.cells[@network.skin[index].grain].intake(@weather)
}

spec fn Battery.arrived_at(self, index: Int) -> Int { @arrivals[@network.skin[index].grain] }

// Each cell of skin takes its share, unless its pore runs short. Returns how much they all took.
fn Battery.take_from_pores(edit self, shares: [Wish]) -> Int {
  proved require shares.size == @network.skin.size
  proved require every i in 0..shares.size { shares[i] <= @intake_at(i) }
  proved require every spot in 0..cell_count { @arrivals[spot] == 0 }
  claim @has_traded_from(old @lithium, false)
  claim every i in 0..shares.size { 0 <= @arrived_at(i) <= shares[i] }
  claim 0 <= result <= shares.sum() and @lithium.stored() == (old @lithium).stored() + result
  claim @lithium.taken_up() == (old @lithium).taken_up() + result and @arrivals.sum() == result
  claim every i in 0..shares.size { @in_skin(i) >= (old self).in_skin(i) }
  claim has_no_new_metal(old @lithium, @lithium)
  claim @network.keeps_sealed(old @lithium, @lithium)

  var taken = 0
  for index, surface in @network.skin {
    invariant @has_traded_from(old @lithium, false)
    invariant every i in 0..shares.size { 0 <= @arrived_at(i) <= shares[i] }
    invariant every i in index..shares.size { @arrived_at(i) == 0 }
    invariant 0 <= taken <= shares[..index].sum()
    invariant @lithium.stored() == (old @lithium).stored() + taken
    invariant @lithium.taken_up() == (old @lithium).taken_up() + taken and @arrivals.sum() == taken
    invariant every i in 0..shares.size { @in_skin(i) >= (old self).in_skin(i) }

    @arrivals[surface.grain] = @lithium.move(surface.pore, surface.grain, shares[index])
    taken += @arrivals[surface.grain]
  }

  taken
}

fn Battery.give_to_pores(edit self, shares: [Wish], is_drain: Bool) {
  proved require shares.size == @network.skin.size
  proved require every i in 0..shares.size { shares[i] <= @in_skin(i) }
  proved require every i in 0..shares.size { shares[i] == 0 or @arrived_at(i) == 0 }
  claim every start: Stock {
    if (old self).has_traded_from(start, is_drain) { @has_traded_from(start, is_drain) }
  }

  claim is_drain or @lithium.stored() == (old @lithium).stored() - shares.sum()
  claim @lithium.taken_up() == (old @lithium).taken_up() - shares.sum()
  claim @arrivals.sum() == (old @arrivals).sum() - shares.sum()
  claim every spot in 0..cell_count { max(@arrivals[spot], 0) == max((old @arrivals)[spot], 0) }
  claim has_no_new_metal(old @lithium, @lithium)
  claim @network.keeps_sealed(old @lithium, @lithium)

  for index, surface in @network.skin {
    invariant is_drain or @lithium.stored() == (old @lithium).stored() - shares[..index].sum()
    invariant @lithium.taken_up() == (old @lithium).taken_up() - shares[..index].sum()
    invariant @arrivals.sum() == (old @arrivals).sum() - shares[..index].sum()
    invariant every i in index..shares.size { shares[i] <= @in_skin(i) }
    invariant @network.keeps_sealed(old @lithium, @lithium)
    invariant every i in index..shares.size { shares[i] == 0 or @arrived_at(i) == 0 }
    invariant every start: Stock {
      if (old self).has_traded_from(start, is_drain) { @has_traded_from(start, is_drain) }
    }

    if shares[index] == 0 { continue }
    @arrivals[surface.grain] =
      -@lithium.release(surface.grain, surface.pore, shares[index], is_drain)
  }
}

fn Battery.wanted(self, drive: Drive, pore: Spot, grain: Spot) -> Int {
  drive.wanted(@lithium.cells[pore].lithium, @lithium.cells[grain], @weather)
}

// ## Measurements

pub fn Battery.graphite_cells(self) -> grid.CellCount {
  @lithium.cells.count(cell => cell.material == :graphite)
}

pub fn Battery.could_hold(self) -> stock.Units { @graphite_cells() * capacity }

pub fn Battery.in_graphite(self) -> Int {
  @lithium.cells.sum(cell => if cell.material == :graphite { cell.lithium } else { 0 })
}

pub fn Battery.in_liquid(self) -> Int {
  @lithium.cells.sum(cell => if cell.material == :liquid { cell.lithium } else { 0 })
}

pub fn Battery.in_metal(self) -> Int { @lithium.cells.sum(cell => cell.metal) }

pub fn Battery.in_dead(self) -> Int { @lithium.cells.sum(cell => cell.dead) }

pub fn Battery.has_metal_on_skin(self) -> Bool {
  @network.skin.any(surface => @lithium.cells[surface.grain].metal > 0)
}

// How full the graphite really is, from 0.0 to 1.0.
pub fn Battery.charge(self) -> F64 { fullness(@in_graphite(), @graphite_cells()) }

// How full it seems. A gauge goes by voltage, which only depends on the grains' skins.
pub fn Battery.gauge(self) -> F64 {
  fullness(@network.skin.sum(surface => @lithium.cells[surface.grain].lithium), @network.skin.size)
}

// The rate that really flowed in the last tick, in C.
pub fn Battery.current(self) -> F64 {
  fullness(@arrivals.sum(), @graphite_cells()) * F64(charger.ticks_per_hour)
}
