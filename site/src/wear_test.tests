import shading { vec2 }
import ./helpers { press, run_ticks, second }
import ./lab { Command, Lab }
import ./readings { percent }

fn Lab.running(self) -> Trial {
  :wear_test(trial) = @mode else panic("No test is running.")
  trial
}

fn Lab.finish_test(edit self, design: Design, dial: Rate) -> Trial {
  @obey([:load(design), :set_rate(dial), :start_wear_test])
  run_ticks(edit self, 65 * second)
  expect @mode == :free_play and @rate == 0
  @trials.last() else panic("A test that ends is kept.")
}

fn started() -> Lab {
  var lab = Lab()
  lab.obey([:set_rate(60), :start_wear_test])
  lab
}

const dab = press(:channel, 3, vec2(40, 40))

test "four wear tests give their scores and Healths, and the last three are kept" {
  set_time_limit(5m)
  var lab = Lab()
  gentle = lab.finish_test(:mixed, 30)
  expect gentle.score == 334 and gentle.healths == [1000, 1000, 1000, 1000, 1000, 1000]
  rushed = lab.finish_test(:mixed, 60)
  expect rushed.score == 435 and rushed.healths == [1000, 992, 983, 975, 966, 958]
  boulders = lab.finish_test(:boulders, 60)
  expect boulders.score == 288 and boulders.healths[5] is 892 | 893
  comb = lab.finish_test(:comb, 0)
  expect (comb.rate, comb.score, comb.healths[5]) == (60, 486, 924)

  expect lab.trials == [rushed, boulders, comb] and lab.readings().health() == 924
  expect lab.trials.map(trial => trial.design) == [Design.mixed, Design.boulders, Design.comb]
  expect lab.best_score == 0 and lab.last_outcome is none
}

test "the comb that a test has worn is full early, and takes charge again after a drain" {
  set_time_limit(5m)
  var lab = Lab()
  _ = lab.finish_test(:comb, 0)
  run_ticks(edit lab, 30 * second, rate: 10)
  expect lab.readings().situation() != :full_and_worn
  run_ticks(edit lab, 2 * second)
  expect lab.readings().situation() == :full_and_worn
  run_ticks(edit lab, 28 * second)
  expect 689_400_000 <= lab.readings().tally.graphite <= 690_200_000
  expect percent(lab.readings().charge) == 92 and lab.readings().current == 0
  expect lab.caption() == :full_and_worn

  run_ticks(edit lab, second, rate: -30)
  drained = lab.battery.in_graphite()
  run_ticks(edit lab, second, rate: 10)
  expect lab.battery.in_graphite() > drained + 5_000_000 and lab.caption() != :full_and_worn
}

test "each cycle empties the battery, charges for ten minutes and drains for three" {
  set_time_limit(2m)
  var lab = started(), by_hand = Lab()
  for cycle in 1..=2 {
    by_hand.obey([:empty])
    for (rate, ticks) in [(Rate(60), 600), (-40, 180)] {
      by_hand.obey([:set_rate(rate)])
      for _ in 0..ticks {
        expect lab.running().cycle() == cycle and lab.running().healths.size == cycle
        lab.tick()
        by_hand.tick()
        expect lab.rate == rate and lab.battery.lithium == by_hand.battery.lithium
      }
    }
  }
}

test "Rest in the second cycle calls a test off, and leaves the battery worn" {
  set_time_limit(2m)
  var lab = Lab()
  finished = lab.finish_test(:slab, 10)
  lab.obey([:load(:mixed), :set_rate(60), :start_wear_test])
  run_ticks(edit lab, 19 * second)
  run_ticks(edit lab, 50 * second, rate: 0)
  expect lab.mode == :free_play and lab.trials == [finished] and lab.readings().health() == 992
}

test "whatever changes the battery or takes the dial calls a test off" {
  var lab = Lab()
  lab.obey([dab, :start_wear_test])
  lab.tick()
  lab.obey([
    each(
      :set_rate(60),
      :load(:mixed),
      dab,
      :draw(:drag(vec2(50, 40))),
      :draw(:undo),
      :empty,
      :new_battery,
      :start_demo,
      :start_pit_stop,
    ),
  ])
  lab.tick()
  expect lab.mode is not :wear_test(_) and lab.trials.is_empty() and lab.rate == 60
}

test "a gesture that does nothing doesn't call a test off" {
  var lab = started()
  lab.obey([:draw(each(:lift, :drag(vec2(40, 40)), :undo))])
  expect lab.mode is :wear_test(_)
}

test "a test takes over from whatever is running, with a new battery" {
  set_time_limit(2m)
  var lab = Lab()
  run_ticks(edit lab, 3 * second, rate: 80)
  run_ticks(edit lab, second, rate: -40)
  expect lab.battery.in_dead() > 0

  (before, rate) = each(
    (Command.set_rate(-40), 60),
    (:set_rate(5), 5),
    (:start_demo, 60),
    (:start_pit_stop, 20),
    (:start_wear_test, 60),
  )
  lab.obey([before])
  run_ticks(edit lab, second)
  lab.obey([:start_wear_test])
  expect lab.running() == Trial { number: 0, design: :mixed, rate, weather: :warm }
    and lab.rate == rate
  expect lab.battery.lithium == Battery(Design.mixed.sketch()).lithium and lab.last_outcome is none
}

test "a test with no charging rate takes that of the last one started, and only the first gets 6C" {
  var lab = Lab()
  lab.obey([:set_rate(25), :start_pit_stop, :set_rate(0), :start_wear_test])
  expect lab.running().rate == 60

  // Neither a charge by hand nor a pit stop counts, though a test that was called off does.
  lab.obey([:set_rate(45), :start_wear_test, :set_rate(15), :start_pit_stop, :load(:comb)])
  lab.obey([:set_rate(each(0, -30)), :start_wear_test])
  expect lab.running().rate == 45 and lab.rate == 45
  lab.obey([:set_rate(0), :start_pit_stop])
  expect lab.rate == 15
}

test "a test that's started over in its drain keeps its rate" {
  set_time_limit(2m)
  var lab = Lab()
  lab.obey([:set_rate(35), :start_wear_test])
  run_ticks(edit lab, 11 * second)
  expect lab.rate == -40
  lab.obey([:start_wear_test])
  expect lab.running().rate == 35 and lab.rate == 35
}

test "a drawing is named for the design that it matches, however it got that way" {
  var lab = Lab()
  design = each(Design.all)
  grain = press(:grain, 3, vec2(40, 40))
  lab.obey([:load(design), grain, :start_wear_test])
  expect lab.running().design is none

  // This channel is all in the separator, so it cuts nothing.
  idle = press(:channel, 1, vec2(126, 40))
  lab.obey([:draw(:undo), idle, :start_wear_test])
  expect lab.running().design == design
}

test "a test with no graphite stores nothing and loses nothing" {
  set_time_limit(2m)
  var lab = Lab()
  trial = lab.finish_test(:blank, 80)
  expect trial.score == 0 and trial.healths == List.filled(6, 1000)
}
