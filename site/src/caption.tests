import shading { vec2 }
import ./charger { Rate }
import ./designs { Design }
import ./easel { Brush }
import ./helpers { after, lab_with, press, run_ticks, second }
import ./lab { Command, Lab }
import ./readings { percent }
import ./stock { Weather }

const fifth = second / 5

data Change { tick: Int, to: Situation }

// Runs at a new rate, and returns each change of caption.
fn Lab.watch(edit self, rate: Rate, ticks: Int) -> List<Change> {
  var changes = List<Change>()
  @obey([:set_rate(rate)])
  for tick in 0..ticks {
    before = @caption()
    @tick()
    if @caption() != before { changes.push(Change { tick, to: @caption() }) }
  }

  changes
}

test "the caption doesn't flicker as the slab's gauge creeps to a stop" {
  set_time_limit(10m)
  var lab = after(:slab, [(60, second)])
  changes = lab.watch(0, 500 * second)
  expect changes.count(change => change.tick >= 10 * second) <= 3

  // It's slow, but it goes on falling for nearly 800 seconds.
  expect changes.map(change => change.to) == [:slipping]
}

test "a gauge that really stalls, climbs, and drops once the metal is gone has a caption for each" {
  set_time_limit(5m)
  var lab = after(:slab, [(60, 8 * second)])
  story = lab.watch(0, 75 * second).map(change => change.to)
  expect story == [:slipping, :out_of_reach, :rebounding, :slipping] and lab.battery.in_metal() == 0
}

// Runs the lab with no commands, and checks every tick against the rules for the caption's pace.
fn Lab.check_pace(edit self, ticks: Int, edit pace: Pace) {
  for _ in 0..ticks {
    (before, had) = (@caption(), copy @readings())
    @tick()
    if replace(edit pace.rate, @rate) != @rate { pace.disturb() }
    pace.left_alone_for += 1
    pace.up_for += 1

    // It answers a disturbance at the first reading, and shows plating at once.
    is_read = @readings() != had
    is_answer = is_read and replace(edit pace.awaits_answer, false) and pace.left_alone_for <= 6
    is_prompt = is_answer or @readings().situation() is :plating | :cold_plating
    is_true = @caption() == @readings().situation() or @is_true_of_gauge()
    if is_prompt and is_read { expect is_true }

    pace.wrong_for = if is_true { 0 } else { pace.wrong_for + 1 }
    expect pace.wrong_for < second

    if @caption() != before {
      expect is_prompt
        or pace.up_for >= second
        or (before is :plating | :cold_plating and pace.left_alone_for <= fifth)
      pace.up_for = 0
    }
  }
}

// How many ticks each of these has lasted, and the last tick's rate.
data Pace {
  left_alone_for: Int = 0,
  up_for: Int = 0,
  wrong_for: Int = 0,
  rate: Rate = 0,
  awaits_answer: Bool = true,
}

fn Pace.disturb(edit self) { (@left_alone_for, @awaits_answer) = (0, true) }

// Near a border between two of a rest's captions, either may be true of the gauge.
fn Lab.is_true_of_gauge(self) -> Bool {
  (found, rise) = (@readings().situation(), @readings().gauge_rise)
  match @caption() {
    :out_of_reach => found is :slipping | :rebounding and rise.abs() < 0.0001
    :rebounding => found == :settled and rise > 0 and @readings().tally.metal > 0
    else => false
  }
}

type Move = turn_to(Rate) | rest | dab(Brush, u8) | undo | empty | demo | flip

fn command_for(move: Move, weather: Weather) -> Command {
  match move {
    :turn_to(rate) => :set_rate(rate)
    :rest => :set_rate(0)
    :dab(brush, place) => :draw(:press(brush, vec2(F32(place) / 2, 40)))
    :undo => :draw(:undo)
    :empty => :empty
    :demo => :start_demo
    :flip => :set_weather(if weather == :cold { :warm } else { :cold })
  }
}

test "however it's played, each caption is up for a second, and is prompt when it should be" (
  design: Design,
  weather: Weather,
  first_rate: Rate,
  turns: [(Move, u8); 2],
) {
  set_time_limit(5m)
  var lab = lab_with(design), pace = Pace {}
  lab.obey([:set_weather(weather), :set_rate(first_rate)])
  lab.check_pace(90, edit pace)
  for (move, ticks) in turns {
    before = lab.caption()
    lab.obey([command_for(move, lab.weather)])
    if move is :dab(_, _) | :undo | :empty | :flip { pace.disturb() }
    if lab.caption() != before { pace.up_for = 0 }
    lab.check_pace(Int(ticks) / 2, edit pace)
  }
}

test "the caption keeps its pace through a round of the demo, and as a gauge turns round" {
  set_time_limit(5m)
  var lab = Lab(), pace = Pace {}
  lab.check_pace(67 * second, edit pace)
  for (rate, seconds) in [(Rate(60), 14), (-30, 2), (0, 15)] {
    lab.obey([:set_rate(rate)])
    lab.check_pace(seconds * second, edit pace)
  }
}

// Metal soaks in by whole units, so the slab's gauge speeds up and stalls every few seconds.
// Holding each caption for a second doesn't hide that.
test "no caption comes back while a battery goes on doing the same thing" {
  set_time_limit(10m)
  (design, rate, seconds) =
    each((Design.slab, Rate(10), 25), (:slab, 80, 60), (:boulders, 80, 60), (:comb, 20, 30))
  var lab = lab_with(design)
  for changes in [lab.watch(rate, seconds * second), lab.watch(0, 130 * second)] {
    captions = changes.map(change => change.to)
    expect captions.all(caption => captions.count(other => other == caption) == 1)
  }
}

test "a gauge that metal drives up past the true charge isn't said to be still on the way" {
  set_time_limit(5m)
  var lab = lab_with(:boulders)

  // A drain takes the metal first, so it takes a long rush to leave enough.
  run_ticks(edit lab, 80 * second, rate: 60)
  run_ticks(edit lab, each(138, 140), rate: -30)
  expect lab.watch(0, 12 * second).map(change => change.to) == [:rebounding]
  expect lab.readings().gauge > lab.readings().charge + 0.025
}

test "however a rest falls between two readings, its first caption isn't a flash" {
  set_time_limit(5m)
  var lab = lab_with(each(:mixed, :powder, :comb))
  run_ticks(edit lab, 3 * second, rate: 60)
  run_ticks(edit lab, 5 * second + each(0..6), rate: -10)
  changes = lab.watch(0, second - 1)
  expect changes.size == 1 and changes[0].tick == 0
}

test "turning a plating rush down changes the caption within a fifth of a second" {
  set_time_limit(2m)
  var lab = after(:mixed, [(80, 3 * second + each(0..6))])
  expect lab.caption() == :plating
  run_ticks(edit lab, fifth, rate: 5)
  expect lab.caption() == :rushing
}

test "a long stroke that's far from any skin doesn't set a stalled gauge's caption flickering" {
  set_time_limit(5m)
  var lab = after(:slab, [(10, 25 * second)])
  run_ticks(edit lab, 60 * second, rate: 0)
  lab.obey([press(:channel, 1, vec2(10, 10))])
  for tick in 0..15 * second {
    lab.obey([:draw(:drag(vec2(10, 10 + F32(tick) / 20)))])
    lab.tick()
    expect lab.caption() == :out_of_reach
  }
}

// ## Dying lithium

test "however a drain falls between two readings, dying lithium is told of at once, and once" {
  set_time_limit(5m)
  var lab = after(:mixed, [(60, 8 * second + each(0..6))])
  changes = lab.watch(each(-30, -10), 5 * second)
  expect changes.map(change => change.to) == [:dying, :draining] and changes[0].tick < fifth
}

test "the skins aren't called empty while there's metal on them" {
  set_time_limit(5m)
  var lab = after(:slab, [(80, 60 * second)])
  lab.obey([:set_rate(-30)])
  while lab.battery.in_metal() > 0 {
    expect lab.caption() != :spent
    lab.tick()
  }

  run_ticks(edit lab, 2 * second, rate: -30)
  expect lab.caption() == :spent
}

test "a worn battery that's emptied in a drain isn't said to be dying" {
  var lab = after(:mixed, [(60, 4 * second)])
  run_ticks(edit lab, fifth, rate: -30)
  expect lab.caption() == :dying
  lab.obey([:empty])
  expect lab.caption() != :dying
  run_ticks(edit lab, 1, rate: -30)
  expect lab.caption() == :empty
}

// ## A cold day

test "a cold rush blames the cold at the first reading that finds metal" {
  set_time_limit(2m)
  var lab = lab_with(:mixed)
  lab.obey([:set_weather(:cold), :set_rate(60)])
  lab.tick()
  while lab.readings().tally.metal == 0 {
    expect lab.caption() == :rushing
    lab.tick()
  }

  expect lab.caption() == :cold_plating and lab.watch(60, 5 * second).is_empty()
}

test "however a flip falls between two readings, the caption follows in a fifth of a second" {
  set_time_limit(5m)
  (rate, seconds, in_the_warm) = each((Rate(60), 8, Situation.plating), (30, 11, :rushing))
  var cold = lab_with(:mixed)
  cold.obey([:set_weather(:cold)])
  run_ticks(edit cold, seconds * second, rate: rate)
  for _ in 0..6 {
    cold.tick()
    var lab = copy cold
    expect lab.caption() == :cold_plating
    lab.obey([:set_weather(:warm)])
    run_ticks(edit lab, fifth, rate: rate)
    expect lab.caption() == in_the_warm
    lab.obey([:set_weather(:cold)])
    run_ticks(edit lab, fifth, rate: rate)
    expect lab.caption() == :cold_plating
  }
}

test "no caption comes back in a long, cold charge" {
  set_time_limit(5m)
  var lab = lab_with(:mixed)
  lab.obey([:set_weather(:cold)])
  story = lab.watch(80, 30 * second).map(change => change.to)
  expect story == [:rushing, :cold_plating, :held_back, :full]
}

// ## The end of a drain

test "the skins aren't called empty while the gauge is high" {
  set_time_limit(2m)
  var lab = after(:slab, [(5, second)])
  run_ticks(edit lab, fifth, rate: -30)
  expect lab.readings().gauge > 0.3 and lab.caption() == :draining

  for _ in fifth..2 * second {
    if percent(lab.readings().gauge) > 15 { expect lab.caption() == :draining }
    lab.tick()
  }

  expect lab.caption() == :spent
}

test "a drain after a gentle charge empties the skins in its fourth second" {
  set_time_limit(2m)
  var lab = after(:mixed, [(10, 20 * second)])
  changes = lab.watch(-30, 5 * second)
  expect changes.map(change => change.to) == [:draining, :spent]
  expect 3 * second <= changes[1].tick < 4 * second
}

test "however it's played, the skins are only said to be empty when the figures bear that out" (
  design: Design,
  first_rate: Rate,
  turns: [(Move, u8); 2],
) {
  set_time_limit(5m)
  var lab = after(design, [(first_rate, second)])
  lab.obey([:set_rate(-30)])
  for (move, ticks) in turns {
    for tick in 0..=Int(ticks) / 4 + fifth {
      before = lab.caption()
      if tick == fifth { lab.obey([command_for(move, lab.weather)]) } else { lab.tick() }
      if lab.caption() == :spent and before != :spent {
        expect percent(lab.readings().gauge) <= 15 and lab.readings().tally.graphite > 0
      }
    }
  }
}
