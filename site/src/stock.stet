// Where every unit of lithium is. Other modules decide how much ought to move, but they can only
// move it through these methods, so nothing that they ask for can break the rules here.
import ./grid { Spot, cell_count }

// The units in the whole battery, and the most that one cell of graphite can hold.
pub const supply = 1_500_000_000
pub const capacity = 100_000

// What a cell of liquid holds when all is still.
pub const liquid_level = 80_000

// In one tick, a surface can fill this fraction of the room that it has left.
pub table Weather | intake_divisor: Int {
  warm            | 16
  cold            | 32
}

// What share of their capacity some cells of graphite hold, from 0.0 to 1.0.
pub fn fullness(units: Int, cells: Int) -> F64 { F64(units) / F64(max(cells, 1) * capacity) }

pub type Units = Int where 0 <= it <= supply
pub type Material = liquid | graphite

// `lithium` is dissolved in the liquid or lodged in the graphite, and `metal` is plated on top.
// `dead` is metal that has snapped off, and no longer has a part in anything.
pub type Cell {
  pub readonly material: Material,
  pub readonly lithium: Units = 0,
  pub readonly metal: Units = 0,
  pub readonly dead: Units = 0,
}
  // No grain cell holds more than its capacity, and only graphite can be plated.
  claim if @material == :graphite { @lithium <= capacity } else { @metal == 0 and @dead == 0 }

pub fn Cell.room(self) -> Int {
  (if @material == :graphite { capacity } else { supply }) - @lithium
}

// The most that this cell can take in through its surface in one tick.
pub fn Cell.intake(self, weather: Weather) -> Int {
  claim if @material == :graphite and weather == :warm { result == (capacity - @lithium) / 16 }
  claim if @material == :graphite and weather == :cold { result == (capacity - @lithium) / 32 }

  @room() / weather.intake_divisor
}

// Every unit in a cell, whether it's liquid or graphite.
pub fn Cell.total(self) -> Int { @lithium + @metal + @dead }

pub spec fn Cell.stored(self) -> Int {
  if @material == :graphite { @lithium + @metal } else { 0 }
}

pub spec fn Cell.taken_up(self) -> Int {
  if @material == :graphite { @lithium + @metal + @dead } else { 0 }
}

// The other electrode is one well-mixed store, `cathode`.
pub type Stock { pub readonly cells: List<Cell>, pub readonly cathode: Units }
  where cells.size == cell_count
  // No lithium is ever made or lost.
  claim @cathode + @cells.sum(Cell.total) == supply

// The lithium in the graphite, together with the metal on it.
pub spec fn Stock.stored(self) -> Int { @cells.sum(Cell.stored) }

// The same, and the dead lithium too.
pub spec fn Stock.taken_up(self) -> Int { @cells.sum(Cell.taken_up) }

pub spec fn has_no_new_metal(before: Stock, after: Stock) -> Bool {
  every spot in 0..cell_count { after.cells[spot].metal <= before.cells[spot].metal }
}

pub spec fn has_same_dead(before: Stock, after: Stock) -> Bool {
  every spot in 0..cell_count { after.cells[spot].dead == before.cells[spot].dead }
}

pub spec fn Stock.is_unworn(self) -> Bool {
  every cell in @cells { cell.dead == 0 }
}

// Each cell has the dead lithium that it had, unless it has been erased.
pub spec fn keeps_dead(before: Stock, after: Stock) -> Bool {
  every spot, cell in after.cells {
    cell.dead == (if cell.material == :graphite { before.cells[spot].dead } else { 0 })
  }
}

pub spec fn has_same_shape(before: Stock, after: Stock) -> Bool {
  every spot in 0..cell_count { after.cells[spot].material == before.cells[spot].material }
}

// A cell that's still of the same material holds what it did, and new graphite is empty.
pub spec fn is_redrawn(before: Stock, after: Stock) -> Bool {
  every spot, cell in after.cells {
    if cell.material == before.cells[spot].material {
      cell == before.cells[spot]
    } else {
      cell.stored() == 0 and cell.dead == 0
    }
  }
}

// Every cell is dry, and all the lithium is in the cathode.
pub fn Stock.new() -> Stock {
  Stock { cells: List.filled(cell_count, Cell { material: :liquid }), cathode: supply }
}

// Moves as much of `wanted` as one cell has and the other has room for, and returns how much.
pub fn Stock.move(edit self, from: Spot, to: Spot, wanted: Int) -> Int {
  claim result == wanted.clamp(0, min(old @cells[from].lithium, old @cells[to].room()))
  claim if from != to { @cells[to].lithium == old @cells[to].lithium + result }
  claim if from != to and @cells[to].material == :liquid {
    result == wanted.clamp(0, old @cells[from].lithium)
  }

  claim has_no_new_metal(old self, self)

  moved = wanted.clamp(0, min(@cells[from].lithium, @cells[to].room()))
  @cells[from].lithium -= moved
  @cells[to].lithium += moved
  moved
}

// Brings lithium from a pore to the surface of a grain, and returns how much arrived. The grain
// takes what it can in one tick, and the rest plates onto it. This is the only way to make metal.
pub fn Stock.deliver(edit self, pore: Spot, grain: Spot, wanted: Int, weather: Weather) -> Int {
  spec before = old @cells[grain]
  spec is_surface = before.material == :graphite and old @cells[pore].material == :liquid

  claim result == (if is_surface { wanted.clamp(0, old @cells[pore].lithium) } else { 0 })
  claim @cells[pore].lithium == old @cells[pore].lithium - result
  claim @cells[grain].lithium == before.lithium + min(result, before.intake(weather))
  claim @cells[grain].metal == before.metal + max(result - before.intake(weather), 0)
  claim every spot in 0..cell_count {
    spot == grain or @cells[spot].metal == (old @cells)[spot].metal
  }

  if @cells[grain].material != :graphite or @cells[pore].material != :liquid { return 0 }
  arrived = wanted.clamp(0, @cells[pore].lithium)
  taken = min(arrived, @cells[grain].intake(weather))
  @cells[pore].lithium -= arrived
  @cells[grain].lithium += taken
  @cells[grain].metal += arrived - taken
  arrived
}

// Passes lithium from a grain to its pore, and returns how much. A poorly fed grain may give some
// back even in a charge, but only a drain takes its metal. That goes first, and each unit of it
// snaps off one more, while any is left. This is the only way that lithium dies.
pub fn Stock.release(edit self, grain: Spot, pore: Spot, wanted: Int, is_drain: Bool) -> Int {
  proved require @cells[grain].material == :graphite and @cells[pore].material == :liquid
  spec before = old @cells[grain]
  spec exposed = if is_drain { before.metal } else { 0 }

  claim result == wanted.clamp(0, exposed - exposed / 2 + before.lithium)
  claim @cells[pore].lithium == old @cells[pore].lithium + result
  claim @cells[grain].total() == before.total() - result
  claim @cells[grain].metal == before.metal - min(2 * result, exposed)
  claim @cells[grain].dead == before.dead + min(result, exposed / 2)
  claim every spot in 0..cell_count {
    spot == grain or spot == pore or @cells[spot] == (old @cells)[spot]
  }

  claim has_no_new_metal(old self, self)

  // Units go and snap by turns, so the cell can only give half of its metal, and any odd unit.
  metal = if is_drain { @cells[grain].metal } else { 0 }
  from_metal = wanted.clamp(0, (metal + 1) / 2)
  snapped = min(from_metal, metal - from_metal)
  from_graphite = min(max(wanted, 0) - from_metal, @cells[grain].lithium)
  @cells[grain].metal -= from_metal + snapped
  @cells[grain].dead += snapped
  @cells[grain].lithium -= from_graphite
  @cells[pore].lithium += from_metal + from_graphite
  from_metal + from_graphite
}

// Lets plated metal soak into the graphite under it.
pub fn Stock.absorb_metal(edit self, grain: Spot, wanted: Int) {
  claim has_no_new_metal(old self, self)

  absorbed = wanted.clamp(0, min(@cells[grain].metal, @cells[grain].room()))
  @cells[grain].metal -= absorbed
  @cells[grain].lithium += absorbed
}

// Moves lithium from the cathode into a cell, or back if `wanted` is negative.
pub fn Stock.trade_with_cathode(edit self, spot: Spot, wanted: Int) {
  claim has_no_new_metal(old self, self)

  moved = wanted.clamp(-@cells[spot].lithium, min(@cathode, @cells[spot].room()))
  @cathode -= moved
  @cells[spot].lithium += moved
}

// Replaces a cell with empty graphite or fresh liquid. Whatever it held goes back to the cathode,
// which also supplies the new liquid.
pub fn Stock.renew(edit self, spot: Spot, material: Material) {
  claim @cells[spot].material == material
  claim has_no_new_metal(old self, self)

  available = @cathode + @cells[spot].total()
  lithium = if material == :liquid { min(liquid_level, available) } else { 0 }
  @cells[spot] = Cell { material, lithium }
  @cathode = available - lithium
}

// Leaves the graphite with nothing but its dead lithium, and fills the pores afresh.
pub fn Stock.empty(edit self) {
  claim has_same_shape(old self, self) and has_same_dead(old self, self)
  claim @stored() == 0 and has_no_new_metal(old self, self)

  for spot in 0..cell_count {
    @cathode += @cells[spot].lithium + @cells[spot].metal
    (@cells[spot].lithium, @cells[spot].metal) = (0, 0)
  }

  for spot in 0..cell_count {
    if @cells[spot].material == :liquid { @renew(spot, :liquid) }
  }
}
