// The show's time, which starts at 0. Days are Earth's, whatever the home planet is.

pub type Second = Int where it >= 0

// A second that may come before the show, when the comet is already shedding dust.
pub type Instant = Int

pub const seconds_per_hour = 3600
pub const seconds_per_day = 86_400

pub fn to_days(seconds: Int) -> F64 { F64(seconds) / F64(seconds_per_day) }

pub const minutes_per_day = 1440

// A time of night at a site, in minutes since 12:00, when the sun is highest there.
pub type Minute = Int where 0 <= it < minutes_per_day

pub const midnight = 720

pub fn clock_time(minute: Minute) -> Text {
  "{((12 + minute / 60) % 24).zero_pad(2)}:{(minute % 60).zero_pad(2)}"
}

expect clock_time(0) == "12:00" and clock_time(719) == "23:59"
expect clock_time(midnight) == "00:00" and clock_time(1439) == "11:59"
