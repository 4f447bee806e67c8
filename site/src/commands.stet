// Everything that a person can do to the lab.
part of lab

pub type Command =
  | set_rate(Rate)
  | set_weather(Weather)
  | draw(Gesture)
  | load(Design)
  | empty
  | new_battery
  | start_demo
  | start_pit_stop
  | start_wear_test

// A quick pointer sends several commands in one frame, and the battery is only rebuilt once for all
// of them.
pub fn Lab.obey(edit self, commands: [Command]) {
  // No command plates any metal.
  claim has_no_new_metal(old @battery.lithium, @battery.lithium)

  // Choosing a rate or the weather moves no lithium, and drawing only affects the cells that it
  // changes.
  claim if commands.all(only_steers) { identical(@battery, old @battery) }
  claim if not commands.any(empties) { is_redrawn(old @battery.lithium, @battery.lithium) }
  claim if commands.any(draws) or (old self).follows_easel() { @follows_easel() }

  // In each later frame of a stroke, a cell that's graphite both in its baseline and now has
  // just what it had. So one that's graphite at the release has lost nothing since the press.
  claim if commands.all(lets_a_stroke_go_on) { is_same_stroke(old @easel, @easel) }
  claim if (old self).follows_easel() and commands.all(lets_a_stroke_go_on) {
    every spot, cell in @battery.lithium.cells {
      if (old @easel).has_baseline_graphite(spot) and cell.material == :graphite {
        cell == (old @battery.lithium).cells[spot]
      }
    }
  }

  // Emptying, changing the electrode and starting a pit stop or a wear test leave nothing stored.
  claim if commands.any(empties) { @battery.lithium.stored() == 0 }

  // A new battery has no dead lithium. Otherwise it stays on its cell until that's erased.
  claim if commands.any(renews) {
    @battery.lithium.is_unworn()
  } else {
    keeps_dead(old @battery.lithium, @battery.lithium)
  }

  // Whatever a command does to the battery, all five of the ledger's figures show it at once.
  claim commands.all(only_steers) or @instruments.readings.tally == Tally.of(@battery.lithium)

  // Only the switch changes the weather, and the last flip is the one that counts.
  claim if not commands.any(flips) { @weather == old @weather }
  claim every index, command in commands {
    if command is :set_weather(weather) and not commands[index + 1..].any(flips) {
      @weather == weather
    }
  }

  // The demo and a pit stop carry on through a flip, and a wear test is called off.
  claim if commands.all(flips) and old @mode is not :wear_test(_) { @mode == old @mode }
  claim if commands.all(flips) and @weather != old @weather { @mode is not :wear_test(_) }

  // No command wins a medal.
  claim @best_score == old @best_score

  // The rate that was just chosen is the one that runs, even if the demo was driving.
  claim if commands.last() is some(:set_rate(rate)) { @rate == rate and @mode is not :demo(_) }

  // Drawing, emptying and changing the electrode or the weather don't end a rest.
  claim if commands.all(leaves_the_dial) {
    @rate == old @rate and (@mode is :demo(_)) == (old @mode is :demo(_))
  }

  for index, command in commands {
    invariant if not commands.any(empties) { identical(@battery, old @battery) }
    invariant if not commands[..index].any(renews) {
      has_same_dead(old @battery.lithium, @battery.lithium)
        and has_same_shape(old @battery.lithium, @battery.lithium)
    }

    invariant if commands[..index].any(renews) { @battery.lithium.is_unworn() }
    invariant if commands[..index].any(empties) {
      @battery.lithium.stored() == 0 and @instruments.readings.tally == Tally.of(@battery.lithium)
    }

    invariant if commands[..index].last() is some(:set_rate(rate)) {
      @rate == rate and @mode is not :demo(_)
    }

    invariant if commands.all(leaves_the_dial) {
      @rate == old @rate and (@mode is :demo(_)) == (old @mode is :demo(_))
    }

    invariant if commands.all(lets_a_stroke_go_on) { is_same_stroke(old @easel, @easel) }
    invariant if (old self).follows_easel() and not commands.any(draws) { @follows_easel() }

    @obey_one(command)
  }

  if commands.any(draws) {
    is_changed = @battery.reshape(@easel.for_battery())
    @instruments.follow_drawing(@battery, is_changed)
  }
}

fn draws(command: Command) -> Bool { command is :draw(_) }

fn Lab.obey_one(edit self, command: Command) {
  // These claims only make the proof of `obey` quicker.
  claim @weather == (if command is :set_weather(weather) { weather } else { old @weather })
  claim if renews(command) or (old @battery.lithium).is_unworn() { @battery.lithium.is_unworn() }
  claim if lets_a_stroke_go_on(command) { is_same_stroke(old @easel, @easel) }
  claim if (old self).follows_easel() and not draws(command) { @follows_easel() }
  claim if empties(command) {
    @battery.lithium.stored() == 0 and @instruments.readings.tally == Tally.of(@battery.lithium)
  } else {
    identical(@battery, old @battery)
      and @instruments.readings.tally == old @instruments.readings.tally
  }

  match command {
    :set_rate(rate) => @set_rate(rate)
    :set_weather(weather) => @set_weather(weather)
    :draw(gesture) => @draw(gesture)
    :load(design) => {
      @is_personal = true
      @easel.switch_to(design.sketch())
      @renew()
      @reset_mode()
    }
    :empty => {
      @start_from(@battery.emptied())
      @reset_mode()
    }
    :new_battery => {
      @renew()
      @reset_mode()
    }
    :start_demo => @mode = :demo(0)
    :start_pit_stop => @start_pit_stop()
    :start_wear_test => @start_wear_test()
  }
}

// A rate takes over from the demo and calls a wear test off, but a pit stop carries on.
fn Lab.set_rate(edit self, rate: Rate) {
  @rate = rate
  if @mode is :demo(_) | :wear_test(_) { @mode = :free_play }
}

fn Lab.set_weather(edit self, weather: Weather) {
  if weather == @weather { return }
  if @mode is :wear_test(_) { @mode = :free_play }
  @weather = weather
  @instruments.follow_weather()
}

// The battery follows at the end of the frame, in `obey`.
fn Lab.draw(edit self, gesture: Gesture) {
  if gesture is :press(_, _) { @is_personal = true }
  if @mode is :wear_test(_) and @easel.would_draw(gesture) { @mode = :free_play }
  @easel.follow(gesture)
}

// An empty battery starts the demo over, and calls a pit stop or a wear test off.
fn Lab.reset_mode(edit self) {
  @mode = if @mode is :demo(_) { :demo(0) } else { :free_play }
}

fn Lab.start_pit_stop(edit self) {
  if @rate <= 0 { @rate = @last_pit_rate }
  @last_pit_rate = @rate
  @renew()
  @mode = :pit_stop(0)
}

fn Lab.start_wear_test(edit self) {
  claim @rate == (if old @rate > 0 { old @rate } else { old @last_wear_rate })
  claim @mode is :wear_test(trial) and trial.rate == @rate == @last_wear_rate

  if @rate > 0 { @last_wear_rate = @rate }
  number = @trials.last().map(last => last.number + 1) else 0
  trial = Trial(number, @easel.on_screen, @last_wear_rate, @weather)
  @rate = trial.rate
  @renew()
  @mode = :wear_test(trial)
}

// ## Words for the claims

spec fn only_steers(command: Command) -> Bool {
  command is :set_rate(_) | :set_weather(_) | :start_demo
}

spec fn lets_a_stroke_go_on(command: Command) -> Bool {
  command is :draw(:drag(_) | :lift) or only_steers(command)
}

spec fn flips(command: Command) -> Bool { command is :set_weather(_) }

spec fn leaves_the_dial(command: Command) -> Bool {
  command is :set_weather(_) | :draw(_) | :load(_) | :empty | :new_battery
}

spec fn empties(command: Command) -> Bool { command == :empty or renews(command) }

spec fn renews(command: Command) -> Bool {
  command is :load(_) | :new_battery | :start_pit_stop | :start_wear_test
}
