// The show's time, which starts at 0. Days are Earth's, whatever the home planet is.

pub type Second = Int where it >= 0

// A second that may come before the show, when the comet is already shedding dust.
pub type Instant = Int

pub const seconds_per_hour = 3600
pub const seconds_per_day = 86_400

pub fn to_days(seconds: Int) -> F64 { F64(seconds) / F64(seconds_per_day) }

pub const minutes_per_day = 1440

// A time of night at a site, in minutes since 12:00, when the sun is highest there.
pub type Minute = Int where 0 <= it < minutes_per_day

pub const midnight = 720

pub fn clock_time(minute: Minute) -> Text {
  "{((12 + minute / 60) % 24).zero_pad(2)}:{(minute % 60).zero_pad(2)}"
}

// A time of night that's written just as the list writes it, such as 09:30.
pub data ClockTime { minute: Minute }

pub ClockTime is Shown {
  fn text(self) -> Text { clock_time(@minute) }
}

pub ClockTime is FromText {
  misfit = "must be HH:MM, from 00:00 to 23:59"

  fn read(text: Str) -> ClockTime? {
    // The time is written back just as it was given.
    claim if result is some(time) { clock_time(time.minute) == text }

    for minute in 0..minutes_per_day {
      if clock_time(minute) == text { return ClockTime { minute } }
    }

    none
  }
}

expect clock_time(0) == "12:00" and clock_time(719) == "23:59"
expect clock_time(midnight) == "00:00" and clock_time(1439) == "11:59"

test "two digits, a colon and two digits are a time just if they're from 00:00 to 23:59" {
  (hour, minute) = (each(0..=25), each(0..=61))
  time = ClockTime.read("{hour.zero_pad(2)}:{minute.zero_pad(2)}")
  if hour > 23 or minute > 59 {
    expect time is none
  } else {
    expect time?.minute == 60 * (if hour < 12 { hour + 12 } else { hour - 12 }) + minute
  }
}
