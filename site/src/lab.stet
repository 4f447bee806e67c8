// The battery on its bench, with everything that a person can do to it.
import ./battery { Battery }
import ./charger { Rate }
import ./designs { Design }
import ./easel { Easel, Gesture }
import ./history { History, ticks_per_entry }
import ./readings { Readings }

// Figures that changed at every tick would be a blur.
const ticks_per_reading = 6

pub type Command = set_rate(Rate) | draw(Gesture) | load(Design) | empty

pub type Lab {
  pub readonly easel: Easel,
  pub readonly battery: Battery,
  pub readonly rate: Rate = 60,
  pub readonly readings: Readings = Readings {},
  pub readonly history: History = History(),
  ticks: Int = 0,
}

pub fn Lab.new() -> Lab {
  sketch = Design.mixed.sketch()
  battery = Battery(sketch)
  Lab { easel: Easel(sketch), battery }
}

// A quick pointer sends several commands in one frame, and the battery is only rebuilt once for all
// of them.
pub fn Lab.obey(edit self, commands: [Command]) {
  for command in commands {
    match command {
      :set_rate(rate) => @rate = rate
      :draw(gesture) => @easel.follow(gesture)
      :load(design) => @load(design)
      :empty => @empty()
    }
  }

  if commands.any(command => command is :draw(_)) { @battery.reshape(@easel.sketch) }
}

fn Lab.load(edit self, design: Design) {
  @easel = Easel(design.sketch())
  @empty()
}

fn Lab.empty(edit self) {
  @battery = Battery(@easel.sketch)
  @readings = Readings {}
  @ticks = 0
}

pub fn Lab.tick(edit self) {
  @battery.tick(@rate)
  if @ticks % ticks_per_reading == 0 { @readings = @readings.next(@battery, @rate) }
  if @ticks % ticks_per_entry == 0 { @history.record(@readings) }
  @ticks += 1
}
