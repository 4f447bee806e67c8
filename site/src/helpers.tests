import ./grid { cell_count }
import ./stock { Stock }

// A stock with graphite wherever `is_graphite` says, and fresh liquid elsewhere.
pub fn stock_with(is_graphite: fn(Int, Int) -> Bool) -> Stock {
  var lithium = Stock()
  for spot in 0..cell_count {
    is_solid = is_graphite(grid.column_of(spot), grid.row_of(spot))
    lithium.renew(spot, if is_solid { :graphite } else { :liquid })
  }

  lithium
}
