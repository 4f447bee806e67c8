// An experiment: charge and drain a new battery five times over, and see what's left of its Health.
import ./battery { Battery }
import ./charger { Rate }
import ./designs { Design }
import ./health { Health, health_of }
import ./pit_stop { score_of }
import ./sketch { Sketch }
import ./stock { Weather }
import ./ticks { ticks_per_minute }

pub const cycles = 5

// The chart keeps this many finished trials.
pub const most_kept = 3

const charge_ticks = 10 * ticks_per_minute
const cycle_ticks = charge_ticks + 3 * ticks_per_minute
const drain_rate: Rate = -40

pub type ChargingRate = Int where 1 <= it <= 80

// A trial that's started without a charging rate gets the last one's, and the first gets this.
pub const usual_rate: ChargingRate = 60

// One run of the test. `number` counts the trials that finished before it, and `design` is none for
// somebody's own drawing. `healths` are from the start and the end of each cycle so far, and
// `score` is the millions of units in the graphite after the latest charge.
pub type Trial {
  pub readonly number: Size,
  pub readonly design: Design?,
  pub readonly rate: ChargingRate,
  pub readonly weather: Weather,
  pub readonly healths: List<Health> = [health.perfect],
  pub readonly score: Int = 0,
  ticks: Size = 0,
}

pub fn Trial.new(number: Size, drawing: Sketch, rate: ChargingRate, weather: Weather) -> Trial {
  Trial { number, design: designs.matching(drawing), rate, weather }
}

// Which cycle it's in, counting from 1.
pub fn Trial.cycle(self) -> Int { @ticks / cycle_ticks + 1 }

pub fn Trial.is_over(self) -> Bool { @cycle() > cycles }

// Whether the battery is to be emptied before the next tick.
pub fn Trial.begins_cycle(self) -> Bool { @ticks % cycle_ticks == 0 }

pub fn Trial.next_rate(self) -> Rate {
  if @ticks % cycle_ticks < charge_ticks { @rate } else { drain_rate }
}

// Call this after each of the battery's ticks.
pub fn Trial.follow(edit self, battery: Battery) {
  @ticks += 1
  if @ticks % cycle_ticks == charge_ticks { @score = score_of(battery.in_graphite()) }
  if @begins_cycle() {
    @healths.push(health_of(battery.in_dead(), battery.could_hold()))
  }
}
