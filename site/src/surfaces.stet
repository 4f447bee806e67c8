// What may happen at the grains' surfaces in a tick. The battery's claims are written in these
// words, and none of this runs.
import ./grid { Spot, are_touching, cell_count, columns }
import ./network { Network }
import ./stock { Cell, Stock, Weather, has_same_shape }

pub spec fn only_excess_plated(
  before: Stock,
  after: Stock,
  arrivals: [Int],
  weather: Weather,
) -> Bool {
  every spot in 0..cell_count {
    after.cells[spot].metal - before.cells[spot].metal
      <= max(arrivals[spot] - before.cells[spot].intake(weather), 0)
  }
}

// No cell of graphite has gained more than a thirty-second of the room that it had, rounded down.
pub spec fn is_within_cold_intake(before: Stock, after: Stock) -> Bool {
  every spot in 0..cell_count {
    (had, has) = (before.cells[spot].lithium, after.cells[spot].lithium)
    before.cells[spot].material == :liquid or has - had <= (100_000 - had) / 32
  }
}

// A cell that gains metal touches an open pore, which held enough both to give the surface all that
// it could take and to make that metal. This doesn't rely on the record of arrivals.
pub spec fn only_skin_plated(
  before: Stock,
  after: Stock,
  network: Network,
  weather: Weather,
) -> Bool {
  every grain in 0..cell_count {
    gained = after.cells[grain].metal - before.cells[grain].metal
    gained <= 0
      or network.feeders[grain] is some(pore)
        and network.is_open[pore]
        and are_touching(grain, pore)
        and before.cells[grain].intake(weather) + gained <= before.cells[pore].lithium
  }
}

// No cell's dead lithium falls. Where it rises, the cell is skin, it has lost at least that much
// metal, and it gave its pore at least that much.
pub spec fn only_skin_metal_died(
  before: Stock,
  after: Stock,
  network: Network,
  arrivals: [Int],
) -> Bool {
  every grain in 0..cell_count {
    died = after.cells[grain].dead - before.cells[grain].dead
    died == 0
      or network.feeders[grain] is not none
        and 0 < died <= -arrivals[grain]
        and died <= before.cells[grain].metal - after.cells[grain].metal
  }
}

// `arrivals` tells the whole story of how `before` became `after`. Each cell of skin gained what's
// recorded for it, and its own pore lost that. Exactly the excess plated, a drain took metal first
// and killed as much again of what was left, and nothing else moved.
pub spec fn is_traded(
  before: Stock,
  after: Stock,
  network: Network,
  arrivals: [Int],
  is_drain: Bool,
  weather: Weather,
) -> Bool {
  has_same_shape(before, after)
    and after.cathode == before.cathode
    and is_on_skin(arrivals, network)
    and (every spot in 0..cell_count {
      after.cells[spot].total() == before.cells[spot].total() + net_inflow(spot, network, arrivals)
    })
    and every spot in 0..cell_count {
      is_coated(before.cells[spot], after.cells[spot], arrivals[spot], is_drain, weather)
    }
}

spec fn is_coated(
  before: Cell,
  after: Cell,
  arrived: Int,
  is_drain: Bool,
  weather: Weather,
) -> Bool {
  plated = max(arrived - before.intake(weather), 0)
  drained = if is_drain { max(-arrived, 0) } else { 0 }
  after.metal == max(before.metal - 2 * drained, 0) + plated
    and after.dead == before.dead + min(drained, before.metal / 2)
}

pub spec fn is_on_skin(arrivals: [Int], network: Network) -> Bool {
  every spot in 0..cell_count { arrivals[spot] == 0 or network.feeders[spot] is not none }
}

// What the record says that a cell gained, less what it passed to the four cells around it.
pub spec fn net_inflow(spot: Spot, network: Network, arrivals: [Int]) -> Int {
  arrivals[spot]
    - passed(spot, spot - 1, network, arrivals)
    - passed(spot, spot + 1, network, arrivals)
    - passed(spot, spot - columns, network, arrivals)
    - passed(spot, spot + columns, network, arrivals)
}

spec fn passed(pore: Spot, grain: Int, network: Network, arrivals: [Int]) -> Int {
  if 0 <= grain < cell_count and network.feeders[grain] == pore { arrivals[grain] } else { 0 }
}
