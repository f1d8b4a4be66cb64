import ./calendar { clock_time }

// From here the sun is along -x. With no tilt, what's along -y follows it by six hours.
const home = xyz(1.0, 0.0, 0.0)
const equator = Site { latitude_deg: 0.0, tilt_deg: 0.0 }

fn advice(site: Site, direction: Vector, planet: Vector = home) -> Text {
  Viewing { time, altitude, azimuth, minutes, .. } = site.viewing(planet, planet + direction)
  "{clock_time(time)}, {altitude.to_fixed(2)} at {azimuth}, for {minutes}"
}

test "a head is best seen at dusk if it follows the sun, and at dawn if it leads" {
  // The sun is exactly 12° down at 18:48, and that head is exactly 5° up at 23:40.
  expect advice(equator, xyz(0.0, -1.0, 0.0)) == "18:48, 78.00 at 270, for 293"
  expect advice(equator, xyz(0.0, 1.0, 0.0)) == "05:12, 78.00 at 90, for 293"
  expect advice(equator, xyz(1.0, 0.0, 0.0)) == "00:00, 90.00 at 0, for 625"
}

test "the limits themselves count as dark enough and high enough, all year" {
  angle = F64(each(0..360)).to_radians()
  planet = xyz(angle.cos(), angle.sin(), 0.0)
  loosest = Site { latitude_deg: 0.0, dark_deg: 0.0, lowest_deg: 0.0 }
  expect loosest.viewing(planet, planet * 2.0).minutes == 721
  strictest = Site { ..equator, dark_deg: 90.0, lowest_deg: 90.0 }
  expect advice(strictest, planet, planet) == "00:00, 90.00 at 0, for 1"
}

test "a tie goes to the evening, and the morning's minutes count too" {
  angle = F64(each(0..360)).to_radians()
  planet = xyz(angle.cos(), angle.sin(), 0.0)
  site = Site { latitude_deg: 60.0, tilt_deg: 0.0, dark_deg: 0.0, lowest_deg: 30.0 }

  // One head is at the pole, and the other is halfway from there to the sun.
  pole = xyz(0.0, 0.0, 1.0)
  expect advice(site, pole, planet) == "18:00, 60.00 at 0, for 721"
  expect advice(site, pole - planet, planet) == "18:00, 37.76 at 297, for 150"
}

test "with no dark minute the time is 00:00, and a head that's too low still has its best time" {
  // The north pole leans toward +y, so this is midsummer.
  expect advice(Site { latitude_deg: 80.0 }, xyz(0.0, 0.0, 1.0), xyz(0.0, -1.0, 0.0))
    == "00:00, 76.56 at 180, for 0"
  expect advice(equator, xyz(-1.0, -0.1, 0.0)) == "18:48, -6.29 at 270, for 0"
}

test "with the sun over a pole, one half of the planet is dark all day and the other never is" {
  planet = xyz(0.0, -1.0, 0.0)
  south = Site { latitude_deg: -40.0, tilt_deg: 90.0 }
  expect advice(south, planet, planet) == "12:00, 40.00 at 180, for 1440"
  expect advice(Site { ..south, latitude_deg: 40.0 }, planet, planet)
    == "00:00, -40.00 at 180, for 0"
}

test "at a set time, the head is in sight from the minute it's dark until it's too low" {
  // It's dark from 18:48, and this head is 5° up at 23:40.
  (at, time, altitude, is_in_sight) = each(
    (360, "18:00", 90.0, false),
    (407, "18:47", 78.25, false),
    (408, "18:48", 78.0, true),
    (700, "23:40", 5.0, true),
    (701, "23:41", 4.75, false),
    (825, "01:45", -26.25, false),
  )

  viewing = equator.viewing(home, home + xyz(0.0, -1.0, 0.0), at)
  expect (clock_time(viewing.time), viewing.altitude) == (time, altitude)
  expect viewing.is_in_sight == is_in_sight and viewing.minutes == 293
}

// Returns a direction's right ascension and declination, in radians.
fn almanac_place(site: Site, toward: Vector) -> (F64, F64) {
  (sine, cosine) = (site.tilt_deg.to_radians().sin(), site.tilt_deg.to_radians().cos())
  (y, z) = (toward.y * cosine - toward.z * sine, toward.y * sine + toward.z * cosine)
  (y.atan2(toward.x), z.atan2(y.hypot(toward.x)))
}

// Returns the altitude and the azimuth by the hour angle, as an almanac does.
fn almanac_sky(site: Site, planet: Vector, body: Vector, minute: Int) -> (F64, F64) {
  (ascension, declination) = almanac_place(site, body - planet)
  hour = (F64(minute) / 4.0).to_radians() + almanac_place(site, sun - planet).0 - ascension
  latitude = site.latitude_deg.to_radians()
  up = latitude.sin() * declination.sin() + latitude.cos() * declination.cos() * hour.cos()
  north = latitude.cos() * declination.sin() - latitude.sin() * declination.cos() * hour.cos()
  east = -declination.cos() * hour.sin()
  (up.atan2(north.hypot(east)).to_degrees(), east.atan2(north).to_degrees())
}

type Small = Int where -9 <= it <= 9
type Positive = Int where 1 <= it <= 9

test "any site's time, altitude, azimuth and minutes match an almanac's" (
  site: Site,
  from: (Bool, Positive, Small, Small),
  to: (Small, Small, Small),
) {
  // The planet is never at the sun, and the head is never at the planet.
  planet = xyz(F64(from.1), F64(from.2), F64(from.3)) * if from.0 { 1.0 } else { -1.0 }
  head = xyz(F64(to.0) + 0.5, F64(to.1), F64(to.2))
  viewing = site.viewing(planet, head)
  suns = List.filled_by(1440, minute => almanac_sky(site, planet, sun, minute).0)
  heads = List.filled_by(1440, minute => almanac_sky(site, planet, head, minute).0)

  // Altitudes are only compared to a billionth of a degree. The tests above settle exact ties.
  surely_dark =
    List.filled_by(1440, minute => minute).filter(at => suns[at] <= -site.dark_deg - 1e-9)
  maybe_dark =
    List.filled_by(1440, minute => minute).filter(at => suns[at] <= -site.dark_deg + 1e-9)
  expect viewing.minutes >= surely_dark.count(at => heads[at] >= site.lowest_deg + 1e-9)
  expect viewing.minutes <= maybe_dark.count(at => heads[at] >= site.lowest_deg - 1e-9)
  expect maybe_dark.has(viewing.time) or (surely_dark.is_empty() and viewing.time == 720)
  expect surely_dark.all(at => heads[at] <= viewing.altitude + 1e-9)
  expect viewing.is_in_sight == (viewing.minutes > 0)

  (altitude, azimuth) = almanac_sky(site, planet, head, viewing.time)
  expect viewing.altitude.is_near(altitude, 1e-9)
  if altitude.abs() < 89.999 {
    expect (F64(viewing.azimuth) - azimuth + 180.0).floor_mod(360.0).is_near(180.0, 0.500001)
  }
}

test "at any set time, the head is where an almanac has it, and the minutes are the whole night's" (
  site: Site,
  at: Minute,
  from: (Bool, Positive, Small, Small),
  to: (Small, Small, Small),
) {
  planet = xyz(F64(from.1), F64(from.2), F64(from.3)) * if from.0 { 1.0 } else { -1.0 }
  head = xyz(F64(to.0) + 0.5, F64(to.1), F64(to.2))
  viewing = site.viewing(planet, head, at)
  expect viewing.time == at and viewing.minutes == site.viewing(planet, head).minutes

  (altitude, azimuth) = almanac_sky(site, planet, head, at)
  expect viewing.altitude.is_near(altitude, 1e-9)
  if altitude.abs() < 89.999 {
    expect (F64(viewing.azimuth) - azimuth + 180.0).floor_mod(360.0).is_near(180.0, 0.500001)
  }

  to_spare = min(-site.dark_deg - almanac_sky(site, planet, sun, at).0, altitude - site.lowest_deg)
  if to_spare.abs() > 1e-9 { expect viewing.is_in_sight == (to_spare > 0.0) }
}
