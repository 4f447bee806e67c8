// The readings, the caption and the charts' history, and when each is brought up to date.
import ./battery { Battery }
import ./caption { Caption }
import ./charger { Rate }
import ./history { History, ticks_per_entry }
import ./readings { Readings, ticks_per_reading }

// `last_rate` is the one that the last tick ran at. `ticks` counts from when the battery was last
// empty, and `unread_ticks` is the age of the readings.
pub type Instruments {
  pub readonly readings: Readings,
  pub readonly caption: Caption,
  pub readonly history: History = History(),
  pub readonly last_rate: Rate = 0,
  begins_rest: Bool = false,
  ticks: Int = 0,
  unread_ticks: Int = 0,
}
  // The ledger always adds up.
  claim @readings.tally.adds_up()

pub fn Instruments.new(empty: Battery) -> Instruments {
  first = Readings.first(empty, 0)
  Instruments { caption: Caption(first), readings: first }
}

// Turns to a new battery or an emptied one. The charts carry on.
pub fn Instruments.start_over(edit self, empty: Battery, dial: Rate) {
  @readings = Readings.first(empty, dial)
  @caption = Caption(@readings)
  (@ticks, @unread_ticks) = (0, 0)
}

pub fn Instruments.follow_weather(edit self) { @caption.expect_change() }

// Drawing that has changed a cell doesn't count as the gauge's slip.
pub fn Instruments.follow_drawing(edit self, battery: Battery, is_changed: Bool) {
  if is_changed { @readings.restart_slip(battery) } else { @readings.recount(battery) }
  @unread_ticks = 0
  @caption.follow_stroke(@readings, @ticks)
}

// Call this just before the battery ticks at this rate.
pub fn Instruments.before_tick(edit self, battery: Battery, rate: Rate) {
  if rate != @last_rate { @caption.expect_change() }
  @begins_rest = rate == 0 and @last_rate != 0
  @last_rate = rate
  if @begins_rest {
    @readings.restart_slip(battery)
    @unread_ticks = 0
  }
}

// `dial` is the rate that's set now, which the end of a pit stop or a wear test has turned to rest.
// That and a rest's first tick are read at once, or the last of the current would seem to flow
// during the rest.
pub fn Instruments.after_tick(edit self, battery: Battery, dial: Rate) {
  @unread_ticks += 1
  if @begins_rest or dial != @last_rate or @ticks % ticks_per_reading == 0 {
    @readings = @readings.next(battery, @last_rate, ticks: replace(edit @unread_ticks, 0))
    @caption.follow(@readings, @ticks)
  }

  if @ticks % ticks_per_entry == 0 { @history.record(@readings) }
  @ticks += 1
}
