// The battery on its bench, with everything that a person can do to it.
import ./battery { Battery }
import ./charger { Rate }
import ./designs { Design }
import ./easel { Easel, Gesture }
import ./history { History, ticks_per_entry }
import ./pit_stop { Outcome }
import ./readings { Readings }
import ./tour

// Figures that changed at every tick would be a blur.
const ticks_per_reading = 6

pub type Command =
  | set_rate(Rate)
  | draw(Gesture)
  | load(Design)
  | empty
  | start_demo
  | start_pit_stop

// A demo or a pit stop counts the ticks that it has run for.
pub type Mode = free_play | demo(Size) | pit_stop(Size)

// Once somebody has drawn an electrode or chosen one, `is_personal` keeps the demo from replacing
// it.
pub type Lab {
  pub readonly easel: Easel,
  pub readonly battery: Battery,
  pub readonly rate: Rate = 0,
  pub readonly mode: Mode = :demo(0),
  pub readonly readings: Readings = Readings {},
  pub readonly history: History = History(),
  pub readonly last_outcome: Outcome? = none,
  pub readonly best_score: Int = 0,
  last_pit_rate: Rate = pit_stop.usual_rate,
  is_personal: Bool = false,
  ticks: Int = 0,
}

pub fn Lab.new() -> Lab {
  sketch = Design.mixed.sketch()
  battery = Battery(sketch)
  Lab { easel: Easel(sketch), battery }
}

// A quick pointer sends several commands in one frame, and the battery is only rebuilt once for all
// of them.
pub fn Lab.obey(edit self, commands: [Command]) {
  for command in commands { @obey_one(command) }
  if commands.any(command => command is :draw(_)) { @battery.reshape(@easel.sketch) }
}

fn Lab.obey_one(edit self, command: Command) {
  if command is :draw(_) | :load(_) { @is_personal = true }
  match command {
    :set_rate(rate) => {
      @rate = rate
      if @mode is :demo(_) { @mode = :free_play }
    }
    :draw(gesture) => @easel.follow(gesture)
    :load(design) => @load(design)
    :empty => @empty()
    :start_demo => @mode = :demo(0)
    :start_pit_stop => @start_pit_stop()
  }

  // A new battery starts the demo over, and calls a pit stop off.
  if command is :load(_) | :empty {
    @mode = if @mode is :demo(_) { :demo(0) } else { :free_play }
  }
}

fn Lab.load(edit self, design: Design) {
  @easel = Easel(design.sketch())
  @empty()
}

fn Lab.empty(edit self) {
  @battery = Battery(@easel.sketch)
  @readings = Readings {}
  @ticks = 0
}

pub fn Lab.tick(edit self) {
  if @mode is :demo(elapsed) { @follow_tour(elapsed) }
  @battery.tick(@rate)
  if @mode is :pit_stop(elapsed) { @judge_pit_stop(elapsed + 1) }

  // A rest is read at once, or the last of the charge would seem to arrive during it.
  has_just_stopped = @rate == 0 and @readings.rate != 0
  if has_just_stopped or @ticks % ticks_per_reading == 0 {
    @readings = @readings.next(@battery, @rate)
  }

  if @ticks % ticks_per_entry == 0 { @history.record(@readings) }
  @ticks += 1
}

fn Lab.follow_tour(edit self, elapsed: Size) {
  if not @is_personal and tour.new_design_at(elapsed) is some(design) { @load(design) }
  @rate = tour.rate_at(elapsed)
  @mode = :demo(elapsed + 1)
}

fn Lab.start_pit_stop(edit self) {
  @empty()
  @mode = :pit_stop(0)
  if @rate <= 0 { @rate = @last_pit_rate }
  @last_pit_rate = @rate
}

fn Lab.judge_pit_stop(edit self, elapsed: Size) {
  @mode = :pit_stop(elapsed)
  outcome = pit_stop.outcome(@battery, elapsed) else return
  @last_outcome = outcome
  @best_score = max(@best_score, outcome.score)
  (@mode, @rate) = (:free_play, 0)
}
