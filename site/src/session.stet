// Runs the lab 60 times a second, and draws it. The views send it commands.
import browser
import gpu
import graphics
import ./charger { Rate }
import ./grid { Spot }
import ./history { History }
import ./lab { Command, Lab, Mode }
import ./picture/scene { Scene }
import ./pit_stop { Outcome }
import ./probe
import ./readings { Readings, Situation }
import ./stock { Weather }
import ./ticks { tick_seconds }
import ./wear_test { Trial }

// A slow machine gets a slower battery, and not an ever longer queue of ticks.
const most_ticks_per_frame = 4.25

pub var has_gpu: Bool? = none
pub var rate: Rate = 0
pub var weather = Weather.warm
pub var mode: Mode = :demo(0)
pub var last_outcome: Outcome? = none
pub var best_score = 0
pub var trials: List<Trial> = []
pub var can_undo = false
pub var latest = Readings {}
pub var caption = Situation.settled
pub var past = History()
pub var under_probe = ""
var probed: Spot? = none
var screen: HTMLCanvasElement? = none
var commands: List<Command> = []

pub fn send(command: Command) {
  @commands.push(command)

  // Otherwise the slider or the switch would jump back until the next frame.
  if command is :set_rate(asked) { @rate = asked }
  if command is :set_weather(asked) { @weather = asked }
}

pub fn probe_at(spot: Spot?) { @probed = spot }

// Gives the views what they show.
fn publish(lab: Lab) {
  @rate = lab.rate
  @weather = lab.weather
  @mode = lab.mode
  @last_outcome = lab.last_outcome
  @best_score = lab.best_score
  @can_undo = lab.easel.can_undo()
  @latest = lab.readings()
  @caption = lab.caption()
  @under_probe = @probed.map(spot => probe.describe(lab.battery, spot)) else ""
  if @trials != lab.trials { @trials = lab.trials }
  if @past != lab.instruments.history { @past = lab.instruments.history }
}

// A browser may take its GPU away, as after a long sleep, and then have none for a while.
task find_gpu {
  loop {
    @has_gpu = await gpu.start()
    if @has_gpu == true {
      await gpu.lost()
      @has_gpu = none
    }

    await sleep(2s)
  }
}

// Nothing is kept on the GPU from one frame to the next, so losing it loses nobody's drawing.
task play {
  var lab = Lab(), scene = Scene(lab.battery)
  publish(lab)

  var last_frame = await Window.next_frame(), ticks_due = 0.25
  loop {
    now = await Window.next_frame()
    ticks_due = min(ticks_due + (now - last_frame) / 1000.0 / tick_seconds, most_ticks_per_frame)
    last_frame = now

    lab.obey(replace(edit @commands, []))
    while ticks_due >= 1 {
      lab.tick()
      scene.follow(lab.battery)
      ticks_due -= 1
    }

    publish(lab)
    if @has_gpu == true and @screen is some(canvas) {
      graphics.resize_to_display(canvas, most_pixels: 2_500_000)
      scene.draw(canvas, lab.easel.on_screen, lab.battery)
    }
  }
}

pub view Picture(...canvas) {<canvas on.mount={@screen = element} ...></canvas>}
