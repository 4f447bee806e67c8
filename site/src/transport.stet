// How lithium spreads: quickly through the liquid, and slowly through the graphite.
import ./grid { Spot, cell_count }
import ./network { Link, Network }
import ./stock { Stock, has_no_new_metal, has_same_dead, has_same_shape, liquid_level }

// In each tick, this fraction of the difference between two cells of graphite crosses over.
const seep_divisor = 64

// In each tick, plated metal can fill this fraction of the room in the graphite under it. So it
// lingers on a full grain, and soon goes from one that's being drained.
const soak_divisor = 512

pub const sweeps_per_tick = 4

// Plain diffusion would take thousands of sweeps to cross the electrode. So each flow keeps most of
// its strength from one sweep to the next, which reaches the same steady state far sooner.
const flow_memory = 0.98
const flow_gain = 0.42

// The units that cross the right side and the bottom of a cell in one sweep.
pub data Flow { right: F64 = 0, down: F64 = 0 }

pub type Currents { pub readonly flows: List<Flow> } where flows.size == cell_count

pub fn Currents.new() -> Currents { Currents { flows: List.filled(cell_count, Flow {}) } }

pub fn seep(edit lithium: Stock, network: Network) {
  proved require network.fits(lithium.cells)
  claim has_no_new_metal(old lithium, lithium)
  claim has_same_shape(old lithium, lithium) and lithium.stored() == (old lithium).stored()
  claim has_same_dead(old lithium, lithium) and lithium.taken_up() == (old lithium).taken_up()
  claim network.keeps_sealed(old lithium, lithium)

  for link in network.solid_links {
    _ = shift(edit lithium, link, difference(lithium, link) / seep_divisor)
  }

  for spot in 0..cell_count {
    if lithium.cells[spot].metal == 0 { continue }
    lithium.absorb_metal(spot, lithium.cells[spot].room() / soak_divisor)
  }
}

pub fn Currents.flow(edit self, edit lithium: Stock, network: Network) {
  proved require network.fits(lithium.cells)
  claim has_no_new_metal(old lithium, lithium)
  claim has_same_shape(old lithium, lithium) and lithium.stored() == (old lithium).stored()
  claim has_same_dead(old lithium, lithium) and lithium.taken_up() == (old lithium).taken_up()
  claim network.keeps_sealed(old lithium, lithium)

  top_up = shortfall(lithium, network) / (grid.rows * sweeps_per_tick)
  for _ in 0..sweeps_per_tick {
    // These two invariants only make the proof quicker.
    invariant network.keeps_sealed(old lithium, lithium)

    for inlet in network.inlets {
      invariant network.keeps_sealed(old lithium, lithium)

      lithium.trade_with_cathode(inlet, top_up)
    }

    @steer(lithium, network)
    @carry(edit lithium, network)
  }
}

// The liquid has to stay neutral, so the cathode makes up whatever the graphite has taken from it.
fn shortfall(lithium: Stock, network: Network) -> Int {
  network.open_pores.sum(spot => liquid_level - lithium.cells[spot].lithium)
}

fn Currents.steer(edit self, lithium: Stock, network: Network) {
  for link in network.liquid_links {
    @set(link, @across(link) * flow_memory + F64(difference(lithium, link)) * flow_gain)
  }
}

fn Currents.carry(edit self, edit lithium: Stock, network: Network) {
  proved require network.fits(lithium.cells)
  claim has_no_new_metal(old lithium, lithium)
  claim has_same_shape(old lithium, lithium) and lithium.stored() == (old lithium).stored()
  claim has_same_dead(old lithium, lithium) and lithium.taken_up() == (old lithium).taken_up()
  claim network.keeps_sealed(old lithium, lithium)

  for link in network.liquid_links {
    wanted = @across(link).to_int_clamped(-liquid_level, liquid_level)
    moved = shift(edit lithium, link, wanted)
    if moved != wanted { @set(link, F64(moved)) }
  }
}

// Forgets the flows that lead into a cell or out of it, once it's no longer an open pore.
pub fn Currents.stop_at(edit self, spot: Spot) {
  @flows[spot] = Flow {}
  if grid.neighbor(spot, -1, 0) is some(left) { @flows[left].right = 0 }
  if grid.neighbor(spot, 0, -1) is some(above) { @flows[above].down = 0 }
}

fn Currents.across(self, link: Link) -> F64 {
  if link.is_sideways() { @flows[link.from].right } else { @flows[link.from].down }
}

fn Currents.set(edit self, link: Link, flow: F64) {
  if link.is_sideways() { @flows[link.from].right = flow } else { @flows[link.from].down = flow }
}

fn difference(lithium: Stock, link: Link) -> Int {
  lithium.cells[link.from].lithium - lithium.cells[link.to].lithium
}

// Moves lithium along a link, or against it if `wanted` is negative.
fn shift(edit lithium: Stock, link: Link, wanted: Int) -> Int {
  claim has_no_new_metal(old lithium, lithium)

  if wanted >= 0 {
    lithium.move(link.from, link.to, wanted)
  } else {
    -lithium.move(link.to, link.from, -wanted)
  }
}
