// The show's time, which starts at 0. Days are Earth's, whatever the home planet is.

pub type Second = Int where it >= 0

// A second that may come before the show, when the comet is already shedding dust.
pub type Instant = Int

pub const seconds_per_hour = 3600
pub const seconds_per_day = 86_400

pub fn to_days(seconds: Int) -> F64 { F64(seconds) / F64(seconds_per_day) }
