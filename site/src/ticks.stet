// The battery moves in ticks, each of which is one second of its own time.

// These are by the battery's clock.
pub const ticks_per_minute = 60
pub const ticks_per_hour = 60 * ticks_per_minute

// These are by the page's clock, on which the battery's minute takes a second.
pub const ticks_per_second = 60
pub const tick_seconds = 1.0 / F64(ticks_per_second)
