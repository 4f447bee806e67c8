// Chooses which situation the page describes, at a pace that a person can read.
import ./readings { Readings, Situation }

// A caption stays up for a second after it was last true, which also bridges any shorter lapse.
const lingering_ticks = 60

// Just after a disturbance, it follows the readings. This covers two of them, since the first may
// be partly about what came before.
const prompt_ticks = 12

// Lithium moves in whole units, so a gauge that has all but stopped goes by fits and starts. It
// only counts as moving again at this much in a reading, which is a tenth of a point a second.
const clear_movement = 0.0001

// Its times are in ticks since the battery was new.
pub type Caption { pub readonly situation: Situation, true_at: Int = 0, disturbed_at: Int = 0 }

pub fn Caption.new(first: Readings) -> Caption { Caption { situation: first.situation() } }

// There's a new rate or a stroke, so somebody is looking to see what it does.
pub fn Caption.disturb(edit self, tick: Int) { @disturbed_at = tick }

pub fn Caption.follow(edit self, now: Readings, tick: Int) {
  found = @situation_in(now)
  is_urgent = found == :plating or tick - @disturbed_at < prompt_ticks
  if found == @situation or is_urgent or tick - @true_at >= lingering_ticks {
    (@situation, @true_at) = (found, tick)
  }
}

// What the readings say, unless that would only interrupt this caption and then give way to it again.
fn Caption.situation_in(self, now: Readings) -> Situation {
  found = now.situation()
  is_moving = now.gauge_rise.abs() >= clear_movement
  is_same = match (@situation, found) {
    (:out_of_reach, :slipping | :rebounding) => not is_moving

    // Metal that's soaking in can drive the gauge right past the true charge.
    (:rebounding, :settled) => is_moving and now.gauge_rise > 0 and now.tally.metal > 0
    else => false
  }

  if is_same { @situation } else { found }
}
