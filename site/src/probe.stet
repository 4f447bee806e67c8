// Describes the cell that the pointer is over.
import ./battery { Battery }
import ./grid { Spot }
import ./readings { percent }
import ./stock { capacity, liquid_level }

pub fn describe(battery: Battery, spot: Spot) -> Text {
  cell = battery.lithium.cells[spot]
  if cell.material == :graphite {
    part = if battery.network.feeders[spot] is none { "Inside" } else { "Skin" }
    plating = if cell.metal > 0 { ", plated" } else { "" }
    crust = if cell.dead > 0 { ", with dead lithium" } else { "" }
    return "{part}: {percent(F64(cell.lithium) / capacity)}% full{plating}{crust}"
  }

  if not battery.network.is_open[spot] { return "Sealed pore: cut a channel to it" }
  "Liquid: {(F64(cell.lithium) * 100 / liquid_level).to_fixed(0)}% of its usual lithium"
}
