// A place on the planet, and when to look for the comet from there.
import json { Json }
import math { tau }
import ./calendar { Minute, midnight, minutes_per_day }
import ./geometry { Degrees, Vector, sun, xyz }
import ./horizon { Azimuth, Horizon }

type Latitude = F64 where -89.0 <= it <= 89.0, "must be -89 to 89"
type Altitude = F64 where -90.0 <= it <= 90.0
type FromHorizon = F64 where 0.0 <= it <= 90.0, "must be 0 to 90"

pub data Site {
  latitude_deg: Latitude,
  tilt_deg: Degrees = 23.44,
  dark_deg: FromHorizon = 12.0,
  lowest_deg: FromHorizon = 5.0,
}

pub Site is Json

// A night's time, with the horizon and the head's place in the sky at that time.
pub data Viewing {
  time: Minute,
  horizon: Horizon,
  altitude: Altitude,
  azimuth: Azimuth,
  is_in_sight: Bool,  // At that time it's dark, with the head high enough.
  minutes: Size,      // How many in the whole night are like that.
} where horizon.eye.is_finite() and horizon.up.is_finite() and horizon.north.is_finite()

// Only the sky turns. The planet and the head stay where they are all night.
pub fn Site.viewing(self, planet: Vector, head: Vector, at: Minute? = none) -> Viewing {
  // The horizon, and the head's place, are those at the time that's given.
  claim identical(result.horizon, @horizon_at(planet, result.time))
  claim result.altitude == result.horizon.altitude(head)
    and result.azimuth == result.horizon.azimuth(head)

  // The time is `at`, if there is one.
  claim if at is some(chosen) { result.time == chosen }

  // Otherwise it's the dark minute when the head is highest, the first on a tie, or else 00:00.
  claim if at is none { @is_dark(planet, result.time) or result.time == 720 }
  claim every minute in 0..1440 {
    if at is none and @is_dark(planet, minute) {
      @is_dark(planet, result.time)
        and @horizon_at(planet, minute).altitude(head) <= result.altitude
        and (minute >= result.time or @horizon_at(planet, minute).altitude(head) < result.altitude)
    }
  }

  // The night is in sight just if the head can be seen at that time.
  claim result.is_in_sight == @can_see(planet, head, result.time)

  // Every minute when the head can be seen is counted. If there's any, the best time is one.
  claim result.minutes == range_list(0, 1440).count(minute => @can_see(planet, head, minute))
  claim if at is none { result.is_in_sight == (result.minutes > 0) }

  altitudes = @dark_altitudes(planet, head)
  time = at else best_minute(altitudes)
  horizon = @spin(planet).horizon(time)
  Viewing {
    time,
    horizon,
    altitude: horizon.altitude(head),
    azimuth: horizon.azimuth(head),
    is_in_sight: @is_visible(altitudes[time]),
    minutes: altitudes.count(altitude => @is_visible(altitude)),
  }
}

// The head's altitude at each minute of the night, or `not_dark`.
type DarkAltitudes = [F64; minutes_per_day]

// This is lower than any altitude. With an optional in its place, the loop below isn't vectorized,
// and takes three times as long.
const not_dark = -F64.infinity()

fn Site.dark_altitudes(self, planet: Vector, head: Vector) -> DarkAltitudes {
  claim every minute in 0..1440 {
    if @is_dark(planet, minute) {
      result[minute] == @horizon_at(planet, minute).altitude(head) and result[minute] > not_dark
    } else {
      result[minute] == not_dark
    }
  }

  spin = @spin(planet)
  var altitudes = [not_dark; minutes_per_day]
  for minute in 0..minutes_per_day {
    horizon = spin.horizon(minute)
    is_dark = horizon.altitude(sun) <= -@dark_deg
    altitudes[minute] = if is_dark { Altitude(horizon.altitude(head)) } else { not_dark }
  }

  altitudes
}

fn best_minute(altitudes: DarkAltitudes) -> Minute {
  // It's the first of the highest, or 00:00 if no minute is dark.
  claim altitudes[result] > not_dark or result == 720
  claim every minute, altitude in altitudes {
    if altitude > not_dark {
      altitude <= altitudes[result] and (minute >= result or altitude < altitudes[result])
    }
  }

  var best: Minute = midnight, highest = not_dark
  for minute, altitude in altitudes {
    invariant if highest == not_dark {
      best == 720
    } else {
      best < minute and highest == altitudes[best]
    }

    if altitude > highest {
      best = minute
      highest = altitude
    }
  }

  best
}

// It's dark, and the head is high enough.
fn Site.is_visible(self, dark_altitude: F64) -> Bool { dark_altitude >= @lowest_deg }

// At that minute it's dark, and the head is high enough.
pub spec fn Site.can_see(self, planet: Vector, head: Vector, minute: Int) -> Bool {
  0 <= minute < 1440
    and @is_dark(planet, minute)
    and @horizon_at(planet, minute).altitude(head) >= @lowest_deg
}

spec fn Site.is_dark(self, planet: Vector, minute: Minute) -> Bool {
  @horizon_at(planet, minute).altitude(sun) <= -@dark_deg
}

spec fn Site.horizon_at(self, planet: Vector, minute: Minute) -> Horizon {
  @spin(planet).horizon(minute)
}

// How a site is carried around the pole. `noon` and `evening` are the points of the sky's equator
// that are highest at 12:00 and at 18:00.
type Spin {
  planet: Vector,
  pole: Vector,
  noon: Vector,
  evening: Vector,
  latitude_sine: F64,
  latitude_cosine: F64,
}

fn Site.spin(self, planet: Vector) -> Spin {
  (tilt, latitude) = (@tilt_deg.to_radians(), @latitude_deg.to_radians())
  pole = xyz(0.0, tilt.sin(), tilt.cos())

  // The sun's place along the equator is found as an angle, so there's one even over a pole.
  equinox = xyz(1.0, 0.0, 0.0)
  solstice = pole.cross(equinox)
  angle = (sun - planet).dot(solstice).atan2((sun - planet).dot(equinox))
  noon = equinox * angle.cos() + solstice * angle.sin()
  Spin {
    planet,
    pole,
    noon,
    evening: pole.cross(noon),
    latitude_sine: latitude.sin(),
    latitude_cosine: latitude.cos(),
  }
}

fn Spin.horizon(self, minute: Minute) -> Horizon {
  turn = tau * F64(minute) / F64(minutes_per_day)
  outward = @noon * turn.cos() + @evening * turn.sin()
  Horizon {
    eye: @planet,
    up: @pole * @latitude_sine + outward * @latitude_cosine,
    north: @pole * @latitude_cosine - outward * @latitude_sine,
  }
}
