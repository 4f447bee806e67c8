// The battery on its bench, with everything that a person can do to it.
import ./battery { Battery }
import ./charger { Rate }
import ./designs { Design }
import ./readings { Readings }
import ./sketch { Sketch }

// Figures that changed at every tick would be a blur.
const ticks_per_reading = 6

pub type Command = set_rate(Rate)

pub type Lab {
  pub readonly sketch: Sketch,
  pub readonly battery: Battery,
  pub readonly rate: Rate = 60,
  pub readonly readings: Readings = Readings {},
  ticks: Int = 0,
}

pub fn Lab.new() -> Lab {
  sketch = Design.mixed.sketch()
  battery = Battery(sketch)
  Lab { sketch, battery }
}

pub fn Lab.obey(edit self, command: Command) {
  match command {
    :set_rate(rate) => @rate = rate
  }
}

pub fn Lab.tick(edit self) {
  @battery.tick(@rate)
  if @ticks % ticks_per_reading == 0 { @readings = @readings.next(@battery, @rate) }
  @ticks += 1
}
