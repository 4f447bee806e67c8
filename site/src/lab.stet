// The battery on its bench, with everything that a person can do to it.
import ./battery { Battery, after_tick }
import ./charger { Rate }
import ./designs { Design }
import ./easel { Easel, Gesture, is_same_stroke }
import ./instruments { Instruments }
import ./pit_stop { Outcome }
import ./readings { Readings, Situation }
import ./stock { Weather, has_no_new_metal, has_same_dead, has_same_shape, is_redrawn, keeps_dead }
import ./surfaces { only_skin_metal_died }
import ./tally { Tally }
import ./tour
import ./wear_test { ChargingRate, Trial }

pub type Command =
  | set_rate(Rate)
  | set_weather(Weather)
  | draw(Gesture)
  | load(Design)
  | empty
  | new_battery
  | start_demo
  | start_pit_stop
  | start_wear_test

// A demo or a pit stop counts the ticks that it has run for.
pub type Mode = free_play | demo(Size) | pit_stop(Size) | wear_test(Trial)

// Once somebody has drawn an electrode or chosen one, `is_personal` keeps the demo from replacing
// it. `trials` are the last few wear tests that finished, oldest first.
pub type Lab {
  pub readonly easel: Easel,
  pub readonly battery: Battery,
  pub readonly rate: Rate = 0,
  pub readonly weather: Weather = :warm,
  pub readonly mode: Mode = :demo(0),
  pub readonly instruments: Instruments,
  pub readonly last_outcome: Outcome? = none,
  pub readonly best_score: Int = 0,
  pub readonly trials: List<Trial> = [],
  last_pit_rate: Rate = pit_stop.usual_rate,
  last_wear_rate: ChargingRate = wear_test.usual_rate,
  is_personal: Bool = false,
}
  // Only a current can make the ledger lag behind the charge.
  claim @instruments.last_rate != 0 or @is_ledger_up_to_date()
  // A wear test runs in one weather from start to finish, so its label is true.
  claim if @mode is :wear_test(trial) { trial.weather == @weather }

spec fn Lab.is_ledger_up_to_date(self) -> Bool {
  tally = @instruments.readings.tally
  tally.graphite + tally.metal == @battery.lithium.stored()
}

// This is true between any two calls of `obey` or `tick`, but not between a frame's commands.
spec fn Lab.follows_easel(self) -> Bool { @battery.has_shape(@easel.shape()) }

pub fn Lab.new() -> Lab {
  claim result.follows_easel()
  claim result.instruments.readings.tally == Tally.of(result.battery.lithium)

  sketch = Design.mixed.sketch()
  battery = Battery(sketch)
  Lab { easel: Easel(sketch), instruments: Instruments(battery), battery }
}

pub fn Lab.readings(self) -> read Readings { @instruments.readings }

pub fn Lab.caption(self) -> Situation { @instruments.caption.situation }

// A quick pointer sends several commands in one frame, and the battery is only rebuilt once for all
// of them.
pub fn Lab.obey(edit self, commands: [Command]) {
  // No command plates any metal.
  claim has_no_new_metal(old @battery.lithium, @battery.lithium)

  // Choosing a rate or the weather moves no lithium, and drawing only affects the cells that it
  // changes.
  claim if commands.all(only_steers) { identical(@battery, old @battery) }
  claim if not commands.any(empties) { is_redrawn(old @battery.lithium, @battery.lithium) }
  claim if commands.any(draws) or (old self).follows_easel() { @follows_easel() }

  // In each later frame of a stroke, a cell that it found as graphite, and that's graphite now, has
  // just what it had. So one that's graphite at the release has lost nothing since the press.
  claim if commands.all(lets_a_stroke_go_on) { is_same_stroke(old @easel, @easel) }
  claim if (old self).follows_easel() and commands.all(lets_a_stroke_go_on) {
    every spot, cell in @battery.lithium.cells {
      if (old @easel).found_graphite_at(spot) and cell.material == :graphite {
        cell == (old @battery.lithium).cells[spot]
      }
    }
  }

  // Emptying, changing the electrode and starting a pit stop or a wear test leave nothing stored.
  claim if commands.any(empties) { @battery.lithium.stored() == 0 }

  // A new battery has no dead lithium. Otherwise it stays on its cell until that's erased.
  claim if commands.any(renews) {
    @battery.lithium.is_unworn()
  } else {
    keeps_dead(old @battery.lithium, @battery.lithium)
  }

  // Whatever a command does to the battery, all five of the ledger's figures show it at once.
  claim commands.all(only_steers) or @instruments.readings.tally == Tally.of(@battery.lithium)

  // Only the switch changes the weather, and the last flip is the one that counts.
  claim if not commands.any(flips) { @weather == old @weather }
  claim every index, command in commands {
    if command is :set_weather(weather) and not commands[index + 1..].any(flips) {
      @weather == weather
    }
  }

  // The demo and a pit stop carry on through a flip, and a wear test is called off.
  claim if commands.all(flips) and old @mode is not :wear_test(_) { @mode == old @mode }
  claim if commands.all(flips) and @weather != old @weather { @mode is not :wear_test(_) }

  // No command wins a medal.
  claim @best_score == old @best_score

  // The rate that was just chosen is the one that runs, even if the demo was driving.
  claim if commands.last() is some(:set_rate(rate)) { @rate == rate and @mode is not :demo(_) }

  // Drawing, emptying and changing the electrode or the weather don't end a rest.
  claim if commands.all(leaves_the_dial) {
    @rate == old @rate and (@mode is :demo(_)) == (old @mode is :demo(_))
  }

  for index, command in commands {
    invariant if not commands.any(empties) { identical(@battery, old @battery) }
    invariant if not commands[..index].any(renews) {
      has_same_dead(old @battery.lithium, @battery.lithium)
        and has_same_shape(old @battery.lithium, @battery.lithium)
    }

    invariant if commands[..index].any(renews) { @battery.lithium.is_unworn() }
    invariant if commands[..index].any(empties) {
      @battery.lithium.stored() == 0 and @instruments.readings.tally == Tally.of(@battery.lithium)
    }

    invariant every i in 0..index {
      if commands[i] is :set_weather(weather) and not commands[i + 1..index].any(flips) {
        @weather == weather
      }
    }

    invariant if commands[..index].last() is some(:set_rate(rate)) {
      @rate == rate and @mode is not :demo(_)
    }

    invariant if commands.all(leaves_the_dial) {
      @rate == old @rate and (@mode is :demo(_)) == (old @mode is :demo(_))
    }

    invariant if commands.all(lets_a_stroke_go_on) { is_same_stroke(old @easel, @easel) }
    invariant if (old self).follows_easel() and not commands.any(draws) { @follows_easel() }

    @obey_one(command)
  }

  if commands.any(draws) {
    is_changed = @battery.reshape(@easel.shape())
    @instruments.follow_drawing(@battery, is_changed)
  }
}

fn draws(command: Command) -> Bool { command is :draw(_) }

spec fn only_steers(command: Command) -> Bool {
  command is :set_rate(_) | :set_weather(_) | :start_demo
}

spec fn lets_a_stroke_go_on(command: Command) -> Bool {
  command is :draw(:drag(_) | :lift) or only_steers(command)
}

spec fn flips(command: Command) -> Bool { command is :set_weather(_) }

spec fn leaves_the_dial(command: Command) -> Bool {
  command is :set_weather(_) | :draw(_) | :load(_) | :empty | :new_battery
}

spec fn empties(command: Command) -> Bool { command == :empty or renews(command) }

spec fn renews(command: Command) -> Bool {
  command is :load(_) | :new_battery | :start_pit_stop | :start_wear_test
}

fn Lab.obey_one(edit self, command: Command) {
  // These claims only make the proof of `obey` quicker.
  claim @weather == (if command is :set_weather(weather) { weather } else { old @weather })
  claim if renews(command) or (old @battery.lithium).is_unworn() { @battery.lithium.is_unworn() }
  claim if lets_a_stroke_go_on(command) { is_same_stroke(old @easel, @easel) }
  claim if (old self).follows_easel() and not draws(command) { @follows_easel() }
  claim if empties(command) {
    @battery.lithium.stored() == 0 and @instruments.readings.tally == Tally.of(@battery.lithium)
  } else {
    identical(@battery, old @battery)
      and @instruments.readings.tally == old @instruments.readings.tally
  }

  if command is :draw(:press(_, _)) | :load(_) { @is_personal = true }
  match command {
    :set_rate(rate) => {
      @rate = rate
      if @mode is :demo(_) | :wear_test(_) { @mode = :free_play }
    }
    :set_weather(weather) => if weather != @weather {
      @weather = weather
      @instruments.follow_weather()
      if @mode is :wear_test(_) { @mode = :free_play }
    }
    :draw(gesture) => {
      if @mode is :wear_test(_) and @easel.would_draw(gesture) { @mode = :free_play }
      @easel.follow(gesture)
    }
    :load(design) => {
      @easel.switch_to(design.sketch())
      @renew()
    }
    :empty => @start_from(@battery.emptied())
    :new_battery => @renew()
    :start_demo => @mode = :demo(0)
    :start_pit_stop => @start_pit_stop()
    :start_wear_test => @start_wear_test()
  }

  // An empty battery starts the demo over, and calls a pit stop or a wear test off.
  if command is :load(_) | :empty | :new_battery {
    @mode = if @mode is :demo(_) { :demo(0) } else { :free_play }
  }
}

// A new battery has nothing to lose, so a grain that's being drawn has its pore from the start.
fn Lab.renew(edit self) {
  @easel.open_pore()
  @start_from(Battery(@easel.sketch))
}

fn Lab.start_from(edit self, take empty: Battery) {
  @battery = empty
  @instruments.start_over(@battery, @rate)
}

// The rate at which the next tick will run.
spec fn Lab.next_rate(self) -> Rate {
  match @mode {
    :demo(elapsed) => tour.rate_at(elapsed)
    :wear_test(trial) => trial.next_rate()
    else => @rate
  }
}

// The battery that the next tick will start from. It's a new one if the demo is about to move on,
// and an emptied one if a wear test is about to begin a cycle.
fn Lab.next_battery(self) -> Battery {
  if @mode is :demo(elapsed) and not @is_personal and tour.new_design_at(elapsed) is some(design) {
    return Battery(design.sketch())
  }

  if @mode is :wear_test(trial) and trial.begins_cycle() { @battery.emptied() } else { @battery }
}

pub fn Lab.tick(edit self) {
  spec rate = (old self).next_rate()
  spec start = (old self).next_battery()

  // The lab does nothing to its battery but tick it once, so all that's claimed of that holds here.
  claim identical(@battery, after_tick(start, rate, old @weather))

  // A tick leaves the drawing and any stroke alone, unless the demo may choose the electrode.
  claim (old @mode is :demo(_) and not old @is_personal) or identical(@easel, old @easel)
  claim if (old self).follows_easel() { @follows_easel() }

  // Resting and draining plate no metal, and a rest keeps the charge, even in the demo.
  claim if rate <= 0 { has_no_new_metal(old @battery.lithium, @battery.lithium) }
  claim if rate == 0 { @battery.lithium.stored() == (old @battery.lithium).stored() }

  // Nor does any rate, once the metal has reached its limit.
  claim if start.has_reached_metal_limit() { has_no_new_metal(start.lithium, @battery.lithium) }

  // Lithium only dies in a drain, and a full battery takes no more.
  claim only_skin_metal_died(start.lithium, @battery.lithium, start.network, @battery.arrivals)
  claim if rate >= 0 { has_same_dead(start.lithium, @battery.lithium) }
  claim if start.is_full() { @battery.lithium.taken_up() <= start.lithium.taken_up() }

  // Emptying between a wear test's cycles revives none of it. Only the demo's next electrode is
  // new.
  claim old @mode is :demo(_)
    or only_skin_metal_died(
      old @battery.lithium,
      @battery.lithium,
      @battery.network,
      @battery.arrivals,
    )

  // The dial shows the rate that ran, unless a pit stop or a wear test has just turned it to rest.
  claim @rate == rate
    or (old @mode is :pit_stop(_) | :wear_test(_) and @mode == :free_play and @rate == 0)

  // Whenever the dial is at rest, the ledger shows all that's stored.
  claim if @rate == 0 { @is_ledger_up_to_date() }

  // The demo never starts by itself, so a rest lasts until somebody ends it.
  claim (@mode is :demo(_)) == (old @mode is :demo(_))

  // Neither the demo nor a test changes the weather.
  claim @weather == old @weather

  // Only a pit stop wins a medal.
  claim old @mode is :pit_stop(_) or @best_score == old @best_score

  @prepare_mode()
  @instruments.before_tick(@battery, @rate)
  @battery.tick(@rate, @weather)
  @advance_mode()
  @instruments.after_tick(@battery, @rate)
}

// Before a tick, the demo and a wear test set the dial, and may restart the battery.
fn Lab.prepare_mode(edit self) {
  match @mode {
    :demo(elapsed) => @follow_tour(elapsed)
    :wear_test(trial) => {
      @rate = trial.next_rate()
      if trial.begins_cycle() { @start_from(@battery.emptied()) }
    }
    :free_play | :pit_stop(_) => {}
  }
}

// After a tick, a pit stop and a wear test keep their scores. One that ends turns the dial to rest.
fn Lab.advance_mode(edit self) {
  match @mode {
    :pit_stop(elapsed) => @judge_pit_stop(elapsed + 1)
    :wear_test(trial) => @record_wear(trial)
    :free_play | :demo(_) => {}
  }
}

fn Lab.follow_tour(edit self, elapsed: Size) {
  // The demo's own changes of electrode aren't steps to undo.
  if not @is_personal and tour.new_design_at(elapsed) is some(design) {
    @easel = Easel(design.sketch())
    @renew()
  }

  @rate = tour.rate_at(elapsed)
  @mode = :demo(elapsed + 1)
}

fn Lab.start_pit_stop(edit self) {
  if @rate <= 0 { @rate = @last_pit_rate }
  @last_pit_rate = @rate
  @renew()
  @mode = :pit_stop(0)
}

fn Lab.judge_pit_stop(edit self, elapsed: Size) {
  @mode = :pit_stop(elapsed)
  outcome = pit_stop.outcome(@battery, elapsed) else return
  @last_outcome = outcome
  @best_score = max(@best_score, outcome.score)
  (@mode, @rate) = (:free_play, 0)
}

fn Lab.start_wear_test(edit self) {
  claim @rate == (if old @rate > 0 { old @rate } else { old @last_wear_rate })
  claim @mode is :wear_test(trial) and trial.rate == @rate == @last_wear_rate

  if @rate > 0 { @last_wear_rate = @rate }
  number = @trials.last().map(last => last.number + 1) else 0
  trial = Trial(number, @easel.sketch, @last_wear_rate, @weather)
  @rate = trial.rate
  @renew()
  @mode = :wear_test(trial)
}

fn Lab.record_wear(edit self, take trial: Trial) {
  proved require trial.weather == @weather

  trial.follow(@battery)
  if not trial.is_over() {
    @mode = :wear_test(trial)
    return
  }

  if @trials.size >= wear_test.most_kept { _ = @trials.remove(0) }
  @trials.push(trial)
  (@mode, @rate) = (:free_play, 0)
}
