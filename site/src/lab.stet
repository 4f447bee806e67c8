// The battery on its bench, with everything that a person can do to it.
import ./battery { Battery }
import ./charger { Rate }
import ./designs { Design }
import ./easel { Easel, Gesture }
import ./history { History, ticks_per_entry }
import ./readings { Readings }
import ./tour

// Figures that changed at every tick would be a blur.
const ticks_per_reading = 6

pub type Command = set_rate(Rate) | draw(Gesture) | load(Design) | empty | start_demo

// Who sets the rate, and for how many ticks they've been at it.
pub type Driver = person | demo(Size)

// Once somebody has drawn an electrode or chosen one, `is_personal` keeps the demo from replacing
// it.
pub type Lab {
  pub readonly easel: Easel,
  pub readonly battery: Battery,
  pub readonly rate: Rate = 0,
  pub readonly driver: Driver = :demo(0),
  pub readonly readings: Readings = Readings {},
  pub readonly history: History = History(),
  is_personal: Bool = false,
  ticks: Int = 0,
}

pub fn Lab.new() -> Lab {
  sketch = Design.mixed.sketch()
  battery = Battery(sketch)
  Lab { easel: Easel(sketch), battery }
}

// A quick pointer sends several commands in one frame, and the battery is only rebuilt once for all
// of them.
pub fn Lab.obey(edit self, commands: [Command]) {
  for command in commands { @obey_one(command) }
  if commands.any(command => command is :draw(_)) { @battery.reshape(@easel.sketch) }
}

fn Lab.obey_one(edit self, command: Command) {
  if command is :draw(_) | :load(_) { @is_personal = true }
  match command {
    :set_rate(rate) => {
      @rate = rate
      if @driver is :demo(_) { @driver = :person }
    }
    :draw(gesture) => @easel.follow(gesture)
    :load(design) => @load(design)
    :empty => @empty()
    :start_demo => @driver = :demo(0)
  }

  // A new battery is best seen from the demo's start.
  if command is :load(_) | :empty and @driver is :demo(_) { @driver = :demo(0) }
}

fn Lab.load(edit self, design: Design) {
  @easel = Easel(design.sketch())
  @empty()
}

fn Lab.empty(edit self) {
  @battery = Battery(@easel.sketch)
  @readings = Readings {}
  @ticks = 0
}

pub fn Lab.tick(edit self) {
  if @driver is :demo(elapsed) { @follow_tour(elapsed) }
  @battery.tick(@rate)
  if @ticks % ticks_per_reading == 0 { @readings = @readings.next(@battery, @rate) }
  if @ticks % ticks_per_entry == 0 { @history.record(@readings) }
  @ticks += 1
}

fn Lab.follow_tour(edit self, elapsed: Size) {
  if not @is_personal and tour.new_design_at(elapsed) is some(design) { @load(design) }
  @rate = tour.rate_at(elapsed)
  @driver = :demo(elapsed + 1)
}
