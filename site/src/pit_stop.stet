// A game: starting from empty, store as much lithium as you can in ten minutes. The first trace of
// metal ends the stop early.
import ./battery { Battery }
import ./charger { Rate }
import ./ticks { ticks_per_minute }

pub const length_in_ticks = 10 * ticks_per_minute

// A stop that's started without a charging rate gets the last stop's, and the first gets this.
pub const usual_rate: Rate = 20

// `score` is the lithium in the graphite, in millions of units.
pub data Outcome { score: Int, ticks: Int, has_plated: Bool }

pub fn score_of(units: Int) -> Int { units / 1_000_000 }

// How the stop came out, if it's over after this many ticks.
pub fn outcome(battery: Battery, ticks: Int) -> Outcome? {
  has_plated = battery.in_metal() > 0
  if ticks < length_in_ticks and not has_plated { return none }
  Outcome { score: score_of(battery.in_graphite()), ticks, has_plated }
}

// Bronze takes a well chosen rate, silver a well chosen electrode too, and gold one that you draw.
pub table Medal | label: Str | score: Int {
  bronze        | "Bronze"   | 320
  silver        | "Silver"   | 400
  gold          | "Gold"     | 520
}
