// What the instruments show, and what to make of it.
import ./battery { Battery }
import ./charger { Rate }
import ./health { Health, health_of }
import ./stock
import ./tally { Tally }

// Figures that changed at every tick would be a blur.
pub const ticks_per_reading = 6

// `rate` is what was asked for, and `current` is what flows, in C. `gauge_at_stop` is what the
// gauge said when the battery was last left to rest or redrawn, and `gauge_rise` is how far it
// moves by itself in a reading's usual time.
pub data Readings {
  rate: Rate = 0,
  current: F64 = 0,
  gauge: F64 = 0,
  charge: F64 = 0,
  gauge_at_stop: F64 = 0,
  gauge_rise: F64 = 0,
  tally: Tally = Tally { cathode: stock.supply },
  has_skin: Bool = true,
  has_metal_on_skin: Bool = false,
  is_pressure_capped: Bool = false,
  is_held_back_by_metal: Bool = false,
  is_plating: Bool = false,
  is_dying: Bool = false,
  is_cold: Bool = false,
}

// The readings of an empty battery. Any dead lithium in it didn't die just now.
pub fn Readings.first(battery: Battery, rate: Rate) -> Readings {
  Readings { tally: Tally.of(battery.lithium) }.next(battery, rate)
}

// `ticks` is how long it's been since these figures, which a rest's start or a stroke cuts short.
pub fn Readings.next(
  self,
  battery: Battery,
  rate: Rate,
  ticks: Int = ticks_per_reading,
) -> Readings {
  (tally, gauge) = (Tally.of(battery.lithium), battery.gauge())
  Readings {
    rate,
    current: battery.current(),
    gauge,
    charge: battery.charge(),
    gauge_at_stop: if rate == 0 { @gauge_at_stop } else { gauge },
    gauge_rise: (gauge - @gauge) * (F64(ticks_per_reading) / F64(ticks)),
    tally,
    has_skin: not battery.network.skin.is_empty(),
    has_metal_on_skin: battery.has_metal_on_skin(),
    is_pressure_capped: battery.charger.is_pressure_capped,
    is_held_back_by_metal: battery.charger.is_held_back_by_metal,
    is_plating: tally.metal > @tally.metal,
    is_dying: tally.dead > @tally.dead,
    is_cold: battery.weather == :cold,
  }
}

// Brings the figures up to date between two readings, so that the next one starts from here.
pub fn Readings.recount(edit self, battery: Battery) {
  (@tally, @gauge, @charge) = (Tally.of(battery.lithium), battery.gauge(), battery.charge())
  if @rate != 0 { @gauge_at_stop = @gauge }
}

// A rest's slip is measured from here: where the current stopped, which may be between two
// readings, or where drawing last changed a cell.
pub fn Readings.restart_slip(edit self, battery: Battery) {
  @recount(battery)
  @gauge_at_stop = @gauge
}

pub fn Readings.health(self) -> Health { health_of(@tally.dead, @tally.could_hold()) }

pub fn percent(fraction: F64) -> Int { (fraction * 100).round().to_int_clamped(0, 100) }

// How many points the gauge has fallen in this rest. It's negative if the gauge has risen.
pub fn Readings.slip(self) -> Int { percent(@gauge_at_stop) - percent(@gauge) }

pub type Situation =
  | no_graphite
  | full
  | full_and_worn
  | gentle
  | rushing
  | plating
  | cold_plating
  | held_back
  | throttled
  | topping_off
  | slipping
  | rebounding
  | settled
  | out_of_reach
  | draining
  | dying
  | spent
  | empty

// A drain only blames the skins when the gauge shows this percentage or less, since the pressure
// can be capped while they still hold plenty.
const spent_percent = 15

// Past this share of a full charge, a capped charger is topping off. Before it, the cores still
// have plenty of room, and it's the skins that are in the way.
const nearly_full = 0.85

// A charge is a rush if it's faster than 2.5C, or once the gauge is 25 points ahead of the true
// charge, as it is on a thick electrode even at a low rate.
const fastest_gentle_rate: Rate = 25
const rushing_lead = 0.25

// A gauge within two and a half points of the true charge is about right.
const settled_gap = 0.025

// These two are speeds of the gauge, as shares of a full charge in a reading. One that's about
// right has settled if it moves less than two points a second. One that's wrong has stalled if it
// moves less than a point in 200 seconds, which nobody would see.
const settled_speed = 0.002
const stalled_speed = 0.000005

pub fn Readings.situation(self) -> Situation {
  // The skins are only called empty when the gauge agrees, and there's something left to seep out.
  claim if result == :spent {
    percent(@gauge) <= 15 and @tally.graphite + @tally.metal != 0
  }

  if not @has_skin { return :no_graphite }
  if @rate == 0 { return @situation_at_rest() }
  if @rate < 0 {
    if @tally.stored() == 0 { return :empty }
    if @is_dying { return :dying }
    is_spent = @is_pressure_capped and not @has_metal_on_skin and percent(@gauge) <= spent_percent
    return if is_spent { :spent } else { :draining }
  }

  if @tally.is_full() {
    return if @health() < health.perfect { :full_and_worn } else { :full }
  }

  if @is_held_back_by_metal { return :held_back }
  if @is_plating {
    return if @is_cold { :cold_plating } else { :plating }
  }

  if @is_pressure_capped {
    return if @charge > nearly_full { :topping_off } else { :throttled }
  }

  if @gauge - @charge > rushing_lead or @rate > fastest_gentle_rate { :rushing } else { :gentle }
}

fn Readings.situation_at_rest(self) -> Situation {
  // The gauge needn't head for the true charge. After a rush and a drain it can sweep right past.
  if (@gauge - @charge).abs() <= settled_gap and @gauge_rise.abs() < settled_speed {
    return :settled
  }

  if @gauge_rise.abs() < stalled_speed { return :out_of_reach }
  if @gauge_rise < 0 { :slipping } else { :rebounding }
}
