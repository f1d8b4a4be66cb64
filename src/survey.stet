// Measures how the comet looks from the planet on each night.
import parallel
import ./calendar { Minute, seconds_per_day, to_days }
import ./cloud { Speck }
import ./geometry { Degrees, degrees_apart, sun, to_billionths }
import ./glare { is_within_glare, lies_in_glare }
import ./nucleus { Nucleus }
import ./scene { NightNumber, Scene }
import ./simulation { Simulation, Snapshot }
import ./site { Viewing }

// The angles are in the planet's sky, from the comet's head. There's a viewing if there's a site.
pub data Sight { to_sun: Degrees, dust_tail: Degrees, gas_tail: Degrees, viewing: Viewing? = none }

pub data Night { number: NightNumber, sight: Sight }

// The counts of grains are those on the last night.
pub type Survey {
  pub readonly nights: List<Night>,
  pub readonly released: Int,
  pub readonly tracked: Int,
  pub readonly retired: Int,
}
  claim @released == @tracked + @retired

pub fn Survey.of(scene: Scene, glare: Degrees, at: Minute? = none) -> Survey {
  // Every night is measured once, in order, and night N is N days into the show.
  claim result.nights.size == scene.nights
  claim every index, night in result.nights { night.number == index + 1 }
  claim before Sight.of(snapshot, _) { snapshot.time == (Sight.of.calls.size + 1) * 86_400 }

  // Each night keeps its own measurement.
  claim Sight.of.calls.size == scene.nights
  claim every index, night in result.nights { identical(night.sight, Sight.of.calls[index].result) }

  // From a site, a night that's in sight can be seen at its time.
  claim every night in result.nights { is_seen_unless_out_of_sight(scene, night) }

  // Its time is `at`, if there is one.
  claim if scene.site is not none and at is some(chosen) {
    every night in result.nights { night.sight.viewing?.time == chosen }
  }

  // The counts are of every grain that left the nucleus, and of those seen on the last night.
  claim result.released == Nucleus.launch.calls.size
  claim last Sight.of(snapshot, _) returned _ and result.tracked == snapshot.dust.size

  var simulation = Simulation(scene, at), nights = List<Night>()
  for number in 1..=scene.nights {
    invariant every past in nights { is_seen_unless_out_of_sight(scene, past) }

    snapshot = simulation.advance(number * seconds_per_day)
    night = Night { number, sight: Sight.of(snapshot, glare) }

    // The night is measured from where the planet and the comet are on its day.
    prove identical(snapshot.planet, scene.planet.motion_on(to_days(number * 86_400)).position)
    prove identical(snapshot.gas.head, scene.comet.motion_on(to_days(number * 86_400)).position)
    nights.push(night)
  }

  cloud = simulation.cloud
  Survey { nights, released: cloud.released, tracked: cloud.grains.size, retired: cloud.retired }
}

// A night that can't be seen at its time is marked as out of sight.
pub spec fn is_seen_unless_out_of_sight(scene: Scene, night: Night) -> Bool {
  if night.sight.viewing?.is_in_sight != false { is_seen_at_its_time(scene, night) }
}

// If the scene has a site, then at the night's time it's dark there and the head is high enough.
pub spec fn is_seen_at_its_time(scene: Scene, night: Night) -> Bool {
  site = scene.site else return true
  day = to_days(night.number * 86_400)
  night.sight.viewing is some(viewing)
    and site.can_see(
      scene.planet.motion_on(day).position,
      scene.comet.motion_on(day).position,
      viewing.time,
    )
}

pub fn Sight.of(snapshot: Snapshot, glare: Degrees) -> Sight {
  claim identical(result.viewing, snapshot.viewing)

  Sight {
    to_sun: degrees_apart(snapshot.planet, snapshot.gas.head, sun),
    dust_tail: to_billionths(dust_tail_degrees(snapshot, glare)),
    gas_tail: to_billionths(degrees_apart(snapshot.planet, snapshot.gas.head, snapshot.gas.tip())),
    viewing: snapshot.viewing,
  }
}

pub fn Sight.longer_tail(self) -> Degrees { max(@dust_tail, @gas_tail) }

// One day's fresh dust, lit as at 1 AU, can just be seen when it has spread this far from the head.
const visible_spread_au = 0.5

// It takes this many grains to be seen, however bright they are. One that passes close to the sun
// can outshine all the others, but it isn't a tail.
const fewest_visible_grains = 8

// Dust thins out and has no tip, so the tail ends where all the dust beyond is too faint to see.
fn dust_tail_degrees(snapshot: Snapshot, glare: Degrees) -> Degrees {
  head = snapshot.gas.head
  var specks = parallel.map(snapshot.dust, speck => {
    (degrees_apart(snapshot.planet, head, speck.position), seen_brightness(speck, snapshot, glare))
  })

  parallel.sort_by(edit specks, speck => speck.0)
  faintest = snapshot.daily_light / visible_spread_au.powi(2)
  var beyond = 0.0
  for (degrees, brightness) in reverse specks {
    beyond += min(brightness, faintest / F64(fewest_visible_grains))
    if beyond >= faintest { return degrees }
  }

  0.0
}

// Dust that's twice as far from the head covers four times the area, and counts a quarter as much.
fn seen_brightness(speck: Speck, snapshot: Snapshot, glare: Degrees) -> F64 {
  // A grain at the glare angle from the sun, or nearer, gives a tail no light.
  claim if lies_in_glare(degrees_apart(snapshot.planet, speck.position, sun), glare) {
    result == 0.0
  }

  // Nor does one that's on or below the horizon at the night's time.
  claim if snapshot.viewing is some(viewing) and viewing.horizon.altitude(speck.position) <= 0.0 {
    result == 0.0
  }

  if is_within_glare(degrees_apart(snapshot.planet, speck.position, sun), glare) { return 0.0 }
  if snapshot.viewing is some(viewing) and not viewing.horizon.is_risen(speck.position) {
    return 0.0
  }

  speck.light / (speck.position - snapshot.gas.head).length_squared()
}
