// The battery on its bench, and what runs it: a person, the demo, a pit stop or a wear test.
import ./battery { Battery, after_tick }
import ./charger { Rate }
import ./designs { Design }
import ./easel { Easel, Gesture, is_same_stroke }
import ./instruments { Instruments }
import ./pit_stop { Outcome }
import ./readings { Readings, Situation }
import ./stock { Weather, has_no_new_metal, has_same_dead, has_same_shape, is_redrawn, keeps_dead }
import ./surfaces { only_skin_metal_died }
import ./tally { Tally }
import ./tour
import ./wear_test { ChargingRate, Trial }

part commands

// A demo or a pit stop counts the ticks that it has run for.
pub type Mode = free_play | demo(Size) | pit_stop(Size) | wear_test(Trial)

// Once somebody has drawn an electrode or chosen one, `is_personal` keeps the demo from replacing
// it. `trials` are the last few wear tests that finished, oldest first.
pub type Lab {
  pub readonly easel: Easel,
  pub readonly battery: Battery,
  pub readonly rate: Rate = 0,
  pub readonly weather: Weather = :warm,
  pub readonly mode: Mode = :demo(0),
  pub readonly instruments: Instruments,
  pub readonly last_outcome: Outcome? = none,
  pub readonly best_score: Int = 0,
  pub readonly trials: List<Trial> = [],
  last_pit_rate: Rate = pit_stop.usual_rate,
  last_wear_rate: ChargingRate = wear_test.usual_rate,
  is_personal: Bool = false,
}
  // Only a current can make the ledger lag behind the charge.
  claim @instruments.last_rate != 0 or @is_ledger_up_to_date()
  // A wear test runs in one weather from start to finish, so its label is true.
  claim if @mode is :wear_test(trial) { trial.weather == @weather }

pub fn Lab.new() -> Lab {
  claim result.follows_easel()
  claim result.instruments.readings.tally == Tally.of(result.battery.lithium)

  sketch = Design.mixed.sketch()
  battery = Battery(sketch)
  Lab { easel: Easel(sketch), instruments: Instruments(battery), battery }
}

pub fn Lab.readings(self) -> read Readings { @instruments.readings }

pub fn Lab.caption(self) -> Situation { @instruments.caption.situation }

pub fn Lab.tick(edit self) {
  spec rate = (old self).next_rate()
  spec start = (old self).next_battery()

  // The lab does nothing to its battery but tick it once, so all that's claimed of that holds here.
  claim identical(@battery, after_tick(start, rate, old @weather))

  // A tick leaves the drawing and any stroke alone, unless the demo may choose the electrode.
  claim (old @mode is :demo(_) and not old @is_personal) or identical(@easel, old @easel)
  claim if (old self).follows_easel() { @follows_easel() }

  // Resting and draining plate no metal, and a rest keeps the charge, even in the demo.
  claim if rate <= 0 { has_no_new_metal(old @battery.lithium, @battery.lithium) }
  claim if rate == 0 { @battery.lithium.stored() == (old @battery.lithium).stored() }

  // Nor does any rate, once the metal has reached its limit.
  claim if start.has_reached_metal_limit() { has_no_new_metal(start.lithium, @battery.lithium) }

  // Lithium only dies in a drain, and a full battery takes no more.
  claim only_skin_metal_died(start.lithium, @battery.lithium, start.network, @battery.arrivals)
  claim if rate >= 0 { has_same_dead(start.lithium, @battery.lithium) }
  claim if start.is_full() { @battery.lithium.taken_up() <= start.lithium.taken_up() }

  // Emptying between a wear test's cycles revives none of it. Only the demo's next electrode is
  // new.
  claim old @mode is :demo(_)
    or only_skin_metal_died(
      old @battery.lithium,
      @battery.lithium,
      @battery.network,
      @battery.arrivals,
    )

  // The dial shows the rate that ran, unless a pit stop or a wear test has just turned it to rest.
  claim @rate == rate
    or (old @mode is :pit_stop(_) | :wear_test(_) and @mode == :free_play and @rate == 0)

  // Whenever the dial is at rest, the ledger shows all that's stored.
  claim if @rate == 0 { @is_ledger_up_to_date() }

  // The demo never starts by itself, so a rest lasts until somebody ends it.
  claim (@mode is :demo(_)) == (old @mode is :demo(_))

  // Neither the demo nor a test changes the weather.
  claim @weather == old @weather

  // Only a pit stop wins a medal.
  claim old @mode is :pit_stop(_) or @best_score == old @best_score

  @prepare_mode()
  @instruments.before_tick(@battery, @rate)
  @battery.tick(@rate, @weather)
  @advance_mode()
  @instruments.after_tick(@battery, @rate)
}

// Before a tick, the demo and a wear test set the dial, and may restart the battery.
fn Lab.prepare_mode(edit self) {
  match @mode {
    :demo(elapsed) => @follow_tour(elapsed)
    :wear_test(trial) => {
      @rate = trial.next_rate()
      if trial.begins_cycle() { @start_from(@battery.emptied()) }
    }
    :free_play | :pit_stop(_) => {}
  }
}

// After a tick, a pit stop and a wear test keep their scores. One that ends turns the dial to rest.
fn Lab.advance_mode(edit self) {
  match @mode {
    :pit_stop(elapsed) => @judge_pit_stop(elapsed + 1)
    :wear_test(trial) => @record_wear(trial)
    :free_play | :demo(_) => {}
  }
}

fn Lab.follow_tour(edit self, elapsed: Size) {
  // The demo's own changes of electrode aren't steps to undo.
  if not @is_personal and tour.new_design_at(elapsed) is some(design) {
    @easel = Easel(design.sketch())
    @renew()
  }

  @rate = tour.rate_at(elapsed)
  @mode = :demo(elapsed + 1)
}

fn Lab.judge_pit_stop(edit self, elapsed: Size) {
  @mode = :pit_stop(elapsed)
  outcome = pit_stop.outcome(@battery, elapsed) else return
  @last_outcome = outcome
  @best_score = max(@best_score, outcome.score)
  (@mode, @rate) = (:free_play, 0)
}

fn Lab.record_wear(edit self, take trial: Trial) {
  proved require trial.weather == @weather

  trial.follow(@battery)
  if not trial.is_over() {
    @mode = :wear_test(trial)
    return
  }

  if @trials.size >= wear_test.most_kept { _ = @trials.remove(0) }
  @trials.push(trial)
  (@mode, @rate) = (:free_play, 0)
}

// ## Restarting the battery

// A new battery has nothing to lose, so a grain that's being drawn has its gap from the start.
fn Lab.renew(edit self) {
  @easel.reset_baseline()
  @start_from(Battery(@easel.for_battery()))
}

fn Lab.start_from(edit self, take empty: Battery) {
  @battery = empty
  @instruments.start_over(@battery, @rate)
}

// ## Words for the claims

spec fn Lab.is_ledger_up_to_date(self) -> Bool {
  tally = @instruments.readings.tally
  tally.graphite + tally.metal == @battery.lithium.stored()
}

// This is true between any two calls of `obey` or `tick`, but not between a frame's commands.
spec fn Lab.follows_easel(self) -> Bool { @battery.has_shape(@easel.for_battery()) }

// The rate at which the next tick will run.
spec fn Lab.next_rate(self) -> Rate {
  match @mode {
    :demo(elapsed) => tour.rate_at(elapsed)
    :wear_test(trial) => trial.next_rate()
    else => @rate
  }
}

// The battery that the next tick will start from. It's a new one if the demo is about to move on,
// and an emptied one if a wear test is about to begin a cycle.
fn Lab.next_battery(self) -> Battery {
  if @mode is :demo(elapsed) and not @is_personal and tour.new_design_at(elapsed) is some(design) {
    return Battery(design.sketch())
  }

  if @mode is :wear_test(trial) and trial.begins_cycle() { @battery.emptied() } else { @battery }
}
