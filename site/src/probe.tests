import shading { vec2 }
import ./designs { Design }
import ./helpers { tick_battery }

test "the probe tells skin from core, and open liquid from sealed" {
  var shape = Design.slab.sketch()
  shape.cut_channel(vec2(30, 40), vec2(30, 40), 3)
  var battery = Battery(shape)
  expect describe(battery, grid.spot_at(118, 40)) == "Skin: 0% full"
  expect describe(battery, grid.spot_at(124, 40)) == "Liquid: 100% of its usual lithium"

  tick_battery(edit battery, 120, rate: 80)
  expect describe(battery, grid.spot_at(118, 40)).ends_with("% full, plated")
  expect describe(battery, grid.spot_at(60, 40)) == "Inside: 0% full"
  expect describe(battery, grid.spot_at(30, 40)) == "Sealed pore: cut a channel to it"
}

test "the probe mentions dead lithium, with or without metal beside it" {
  var battery = Battery(Design.slab.sketch())
  face = grid.spot_at(118, 40)
  for tick in 0..122 {
    battery.tick(if tick < 120 { 80 } else { -40 }, :warm)
  }

  expect describe(battery, face).ends_with("% full, plated, with dead lithium")
  expect describe(battery.emptied(), face) == "Skin: 0% full, with dead lithium"
}
