// Chooses which situation the page describes, at a pace that a person can read.
import ./readings { Readings, Situation }
import ./ticks { ticks_per_second }

// A caption stays up for a second after it was last true, which also bridges any shorter lapse.
const lingering_ticks = ticks_per_second

// Lithium moves in whole units, so a gauge that has all but stopped goes by fits and starts. It
// only counts as moving again at this much in a reading, which is a tenth of a point a second.
const clear_movement = 0.0001

// How the caption meets the next reading.
type Haste =
  // It lingers, unless metal is plating.
  | steady
  // It follows the reading without waiting.
  | prompt
  // The same, and if that reading finds plating, it follows the one after it too. The first reading
  // at a new rate or in new weather may count metal that plated before the change.
  | after_change

// `true_at` is in ticks since the battery was last empty.
pub type Caption { pub readonly situation: Situation, true_at: Int = 0, haste: Haste = :prompt }

pub fn Caption.new(first: Readings) -> Caption { Caption { situation: first.situation() } }

// Call this when the rate or the weather changes.
pub fn Caption.expect_change(edit self) { @haste = :after_change }

// A stroke changes some of the figures at once, and the rest at the next reading.
pub fn Caption.follow_stroke(edit self, now: Readings, tick: Int) {
  (@situation, @true_at) = (@situation_in(now), tick)
  if @haste == :steady { @haste = :prompt }
}

pub fn Caption.follow(edit self, now: Readings, tick: Int) {
  found = @situation_in(now)
  is_plating = found is :plating | :cold_plating
  is_prompt = @haste != :steady or is_plating
  if is_prompt or found == @situation or tick - @true_at >= lingering_ticks {
    (@situation, @true_at) = (found, tick)
  }

  @haste = if is_plating and @haste == :after_change { :prompt } else { :steady }
}

// What the readings say, unless that would only interrupt this caption and then give way to it
// again.
fn Caption.situation_in(self, now: Readings) -> Situation {
  found = now.situation()
  is_moving = now.gauge_rise.abs() >= clear_movement
  is_same = match (@situation, found) {
    (:out_of_reach, :slipping | :rebounding) => not is_moving

    // Metal that's soaking in can drive the gauge right past the true charge.
    (:rebounding, :settled) => is_moving and now.gauge_rise > 0 and now.tally.metal > 0
    else => false
  }

  if is_same { @situation } else { found }
}
