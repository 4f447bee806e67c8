// What may happen at the grains' surfaces in a tick. The battery's claims are written in these
// words, and none of this runs.
import ./grid { are_touching, cell_count }
import ./network { Network }
import ./stock { Stock }

pub spec fn only_excess_plated(before: Stock, after: Stock, arrivals: [Int]) -> Bool {
  every spot in 0..cell_count {
    after.cells[spot].metal - before.cells[spot].metal
      <= max(arrivals[spot] - before.cells[spot].intake(), 0)
  }
}

// A cell that gains metal touches an open pore, which held enough both to give the surface all that
// it could take and to make that metal. This doesn't rely on the record of arrivals.
pub spec fn only_skin_plated(before: Stock, after: Stock, network: Network) -> Bool {
  every grain in 0..cell_count {
    gained = after.cells[grain].metal - before.cells[grain].metal
    gained <= 0
      or network.feeders[grain] is some(pore)
        and network.is_open[pore]
        and are_touching(grain, pore)
        and before.cells[grain].intake() + gained <= before.cells[pore].lithium
  }
}
