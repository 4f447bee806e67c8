import ../charger { Rate }
import ../designs { Design }
import ../helpers { tick_battery }

// Where the electron that's between 30 and 35 cells along the wire is.
fn Scene.electron_x(self) -> F32 {
  places = List.filled_by(100, k => 30 + F32(k) * 0.05)
  places.max_by(x => hardware.wire(backdrop, shading.vec2(x, layout.wire_y), @travel, 1, 0.1).g)
    else panic("There are places to choose from.")
}

fn electron_step(edit battery: Battery, rate: Rate) -> F32 {
  var scene = Scene(battery)
  before = scene.electron_x()
  battery.tick(rate, :warm)
  scene.follow(battery)
  scene.electron_x() - before
}

test "electrons run toward the copper in a charge, and away from it in a drain" {
  var battery = Battery(Design.mixed.sketch())
  tick_battery(edit battery, 120, rate: 40)
  expect electron_step(edit battery, 40) < -0.2
  expect electron_step(edit battery, -40) > 0.2
}
