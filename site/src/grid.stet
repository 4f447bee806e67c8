// The square cells that the graphite electrode and the separator are divided into. Column 0 touches
// the copper, and the last column touches the other electrode.

pub const electrode_columns = 120
pub const separator_columns = 8
pub const columns = electrode_columns + separator_columns
pub const rows = 80
pub const cell_count = columns * rows

pub type CellCount = Int where 0 <= it <= cell_count
pub type Column = Int where 0 <= it < columns
pub type Row = Int where 0 <= it < rows

// A cell's number, counting along each row from the top left.
pub type Spot = Int where 0 <= it < cell_count

pub fn spot_at(column: Column, row: Row) -> Spot { row * columns + column }
pub fn column_of(spot: Spot) -> Column { spot % columns }
pub fn row_of(spot: Spot) -> Row { spot / columns }

// Two cells touch if they share a side. A corner isn't enough, and the rows don't wrap around.
pub spec fn are_touching(a: Spot, b: Spot) -> Bool {
  (a % columns - b % columns).abs() + (a / columns - b / columns).abs() == 1
}

// The steps to the right and down that lead to each of a cell's neighbors.
pub const sides = [(1, 0), (0, 1), (0, -1), (-1, 0)]

pub fn neighbor(spot: Spot, right: Int, down: Int) -> Spot? {
  spot_at(try Column.of(column_of(spot) + right), try Row.of(row_of(spot) + down))
}
