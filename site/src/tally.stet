// Adds up a battery's cells. The charger and the instruments both go by these sums.
import ./grid
import ./stock { Cell, Stock, capacity }

// Where the lithium is, in units, and how many cells of graphite there are to hold it.
pub data Tally {
  cathode: stock.Units = 0,
  liquid: stock.Units = 0,
  graphite: stock.Units = 0,
  metal: stock.Units = 0,
  dead: stock.Units = 0,
  graphite_cells: grid.CellCount = 0,
}

pub fn Tally.of(lithium: Stock) -> Tally {
  claim result.adds_up() and result.total() == stock.supply
  claim result.graphite + result.metal == lithium.stored()
  claim result.graphite + result.metal + result.dead == lithium.taken_up()
  claim result.cathode == lithium.cathode and result.metal == lithium.cells.sum(cell => cell.metal)
  claim result.dead == lithium.cells.sum(cell => cell.dead)
  claim result.graphite_cells == lithium.cells.count(cell => cell.material == :graphite)

  var tally = Tally { cathode: lithium.cathode }
  for spot, cell in lithium.cells {
    invariant tally.total() == lithium.cathode + lithium.cells[..spot].sum(Cell.total)

    match cell.material {
      :liquid => tally.liquid += cell.lithium
      :graphite => {
        tally.graphite += cell.lithium
        tally.metal += cell.metal
        tally.dead += cell.dead
        tally.graphite_cells += 1
      }
    }
  }

  tally
}

pub fn Tally.stored(self) -> Int { @graphite + @metal }

pub fn Tally.taken_up(self) -> Int { @graphite + @metal + @dead }

pub fn Tally.total(self) -> Int { @cathode + @liquid + @graphite + @metal + @dead }

pub spec fn Tally.adds_up(self) -> Bool {
  @cathode + @liquid + @graphite + @metal + @dead == stock.supply
}

pub fn Tally.could_hold(self) -> stock.Units { @graphite_cells * capacity }

pub fn Tally.is_full(self) -> Bool { @taken_up() >= @could_hold() }
