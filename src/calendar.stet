// The show's time, which starts at 0. Days are Earth's, whatever the home planet is.

pub type Second = Int where it >= 0

pub const seconds_per_hour = 3600
pub const seconds_per_day = 86_400

pub fn to_days(seconds: Int) -> F64 { F64(seconds) / F64(seconds_per_day) }
