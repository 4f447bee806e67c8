import ../designs { Design }
import ../helpers { tick_battery }

test "there's a patch on each cell that had metal, which thickens as more dies there" {
  shape = Design.mixed.sketch()
  var battery = Battery(shape), last = List<Patch>()
  for _ in 0..2 {
    tick_battery(edit battery, 300, rate: 80)
    expect all(shape, battery) == last
    plated = battery.lithium.cells.count(cell => cell.metal > 1000)
    tick_battery(edit battery, 120, rate: -40)

    battery = battery.emptied()
    patches = all(shape, battery)
    expect 100 < plated <= patches.size == battery.lithium.cells.count(cell => cell.dead > 0)
    for index, thinner in last { expect patches[index].reach > thinner.reach }
    last = patches
  }
}
