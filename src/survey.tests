import ./cloud { Speck }
import ./gas { GasTail }
import ./geometry { Vector, xyz }
import ./nucleus { Dust }
import ./orbit { Orbit }
import ./ranking { best_nights }
import ./samples { light_lantern, snapshot_on }
import ./site { Site }

// The comet is at (1, 0, 0), and its gas tail ends at (2, 0, 0).
fn seen_from(planet: Vector, dust: List<Speck> = []) -> Sight {
  gas = GasTail(xyz(1.0, 0.0, 0.0), 1.0)
  Sight.of(Snapshot { time: 0, planet, gas, dust, daily_light: 10.0 }, 0.0)
}

// Shares the light among just enough grains to be seen.
fn puff_above_comet(z: F64, light: F64) -> List<Speck> {
  List.filled(8, Speck { position: xyz(1.0, 0.0, z), light: light / 8.0, radius_microns: 1.0 })
}

test "a gas tail looks long from the side, and has no length from its end" {
  expect seen_from(xyz(1.0, 1.0, 0.0)).gas_tail.is_near(45.0, 1e-9)
  expect seen_from(xyz(0.5, 0.0, 0.0)) == Sight { to_sun: 180.0, dust_tail: 0.0, gas_tail: 0.0 }
  expect seen_from(xyz(-1.0, 0.0, 0.0)) == Sight { to_sun: 0.0, dust_tail: 0.0, gas_tail: 0.0 }
}

test "a dust tail ends where the rest is too faint to see" {
  planet = xyz(1.0, 1.0, 0.0)
  stray = puff_above_comet(50.0, 4.0)
  dust = puff_above_comet(1.0, 39.999) + stray + puff_above_comet(0.1, each(1.0, 1e6))
  expect seen_from(planet, dust).dust_tail.is_near(45.0, 1e-9)
  expect seen_from(planet, stray).dust_tail == 0.0
}

// Returns the angle between a triangle's sides a and b, by the law of cosines.
fn corner(a: F64, b: F64, opposite: F64) -> F64 {
  ((a * a + b * b - opposite * opposite) / (2.0 * a * b)).acos().to_degrees()
}

// Returns the distance between points at 1 AU and at `radius`, which are `angle` apart at the sun.
fn gap(radius: F64, angle: F64) -> F64 {
  (1.0 + radius * radius - 2.0 * radius * angle.cos()).sqrt()
}

test "with two circular orbits, every night matches school trigonometry" {
  radius: F64 = each(0.5, 2.0)
  survey = Survey.of(
    Scene {
      nights: 400,
      comet: Orbit { perihelion_au: radius, eccentricity: 0.0 },
      planet: Orbit { perihelion_au: 1.0, eccentricity: 0.0 },
      dust: Dust { smallest_microns: 1.0, largest_microns: 1.0, grains_per_day: 1 },
    },
    0.0,
  )

  length = 0.5 / (1.0 + radius * radius)
  for index, night in survey.nights {
    angle = (360.0 * F64(index + 1) / 365.256898 * (1.0 - radius.pow(-1.5))).to_radians()
    to_head = gap(radius, angle)
    expect night.number == index + 1
    expect night.sight.to_sun.is_near(corner(to_head, 1.0, radius), 1e-4)
    expect night.sight.gas_tail.is_near(corner(to_head, gap(radius + length, angle), length), 1e-4)
  }
}

fn dust_tail_on_night_60(dust: Dust) -> F64 {
  Sight.of(snapshot_on(60, Scene { ..light_lantern(), dust }), 0.0).dust_tail
}

test "finer dust makes a longer tail, but more grains don't" {
  fine = Dust { smallest_microns: 1.0, largest_microns: 2.0, grains_per_day: 100 }
  length = dust_tail_on_night_60(fine)
  coarse = Dust { ..fine, smallest_microns: 100.0, largest_microns: 200.0 }
  expect dust_tail_on_night_60(coarse) < length / 10.0
  expect dust_tail_on_night_60(Dust { ..fine, grains_per_day: 400 }).is_near(length, length / 20.0)
}

test "a distant comet's faint but compact dust tail has a length" {
  distant = Scene { ..light_lantern(), comet: Orbit { perihelion_au: 3.0, eccentricity: 0.5 } }
  expect 0.1 < Sight.of(snapshot_on(60, distant), 0.0).dust_tail < 2.0
}

// Places a body as an almanac does, by the eccentric anomaly. It shares nothing with the solver.
fn almanac_position(orbit: Orbit, day: Int) -> Vector {
  e = orbit.eccentricity
  axis = orbit.perihelion_au / (1.0 - e)
  mean = 0.01720209895 * (F64(day) - orbit.perihelion_day) / axis.pow(1.5)
  var eccentric = mean
  for _ in 0..400 { eccentric = mean + e * eccentric.sin() }

  (along, across) = (axis * (eccentric.cos() - e), axis * (1.0 - e * e).sqrt() * eccentric.sin())
  (to_node, to_summit) = turned(along, across, orbit.perihelion_argument_deg)
  (level, z) = turned(to_summit, 0.0, orbit.inclination_deg)
  (x, y) = turned(to_node, level, orbit.ascending_node_deg)
  xyz(x, y, z)
}

fn turned(x: F64, y: F64, degrees: F64) -> (F64, F64) {
  (cosine, sine) = (degrees.to_radians().cos(), degrees.to_radians().sin())
  (x * cosine - y * sine, x * sine + y * cosine)
}

fn cosine_between(a: Vector, b: Vector) -> F64 { a.dot(b) / (a.length() * b.length()) }

test "with two tilted ellipses, the angles in the sky match an almanac's" (
  first: Orbit,
  second: Orbit,
) {
  // The almanac only knows ellipses.
  comet = Orbit { ..first, eccentricity: 0.09 * first.eccentricity }
  planet = Orbit { ..second, eccentricity: 0.09 * second.eccentricity }
  dust = Dust { ..light_lantern().dust, grains_per_day: 1, lifetime_days: 0.0 }
  sight = Survey.of(Scene { nights: 1, comet, planet, dust, gas_tail_au: 3.0 }, 0.0).nights[0].sight

  (head, eye) = (almanac_position(comet, 1), almanac_position(planet, 1))
  tip = head + head.normalize_or_zero() * (6.0 / (1.0 + head.length_squared()))

  // Where the two bodies meet, rounding decides the direction from one to the other.
  if (head - eye).length() < 1e-3 * eye.length() { return }
  expect sight.to_sun.to_radians().cos().is_near(cosine_between(head - eye, sun - eye), 1e-4)
  expect sight.gas_tail.to_radians().cos().is_near(cosine_between(head - eye, tip - eye), 1e-4)
}

type Small = Int where 0 <= it <= 9

// Some grains in one place, each with the same light.
type Clump { x: Small, z: Small, light: u8, others: Small }

fn speck_of(x: Small, z: Small, light: F64) -> Speck {
  Speck { position: xyz(F64(x), 0.0, F64(z)), light, radius_microns: 1.0 }
}

fn Clump.specks(self) -> List<Speck> {
  List.filled(1 + @others, speck_of(@x, @z, 1.0 + F64(@light)))
}

test "more dust never shortens the tail" (clumps: List<Clump>) {
  planet = xyz(1.0, 1.0, 0.0)
  var dust = List<Speck>(), length = 0.0
  for speck in clumps.flat_map(clump => clump.specks()) {
    dust.push(speck)
    expect seen_from(planet, dust).dust_tail >= length
    length = seen_from(planet, dust).dust_tail
  }
}

test "dust that's twice as far from the head has to be four times as bright to be seen" {
  planet = xyz(1.0, 1.0, 0.0)
  (z, needed) = each((0.5, 10.0), (1.0, 40.0), (2.0, 160.0))
  expect seen_from(planet, puff_above_comet(z, needed)).dust_tail
    .is_near(z.atan().to_degrees(), 1e-9)
  expect seen_from(planet, puff_above_comet(z, 0.99 * needed)).dust_tail == 0.0
}

test "a grain that falls back past the sun doesn't stretch that night's tail to the sun" {
  scene = Scene {
    nights: 133,
    comet: Orbit {
      perihelion_au: 0.013,
      eccentricity: 0.99,
      inclination_deg: 126.0,
      perihelion_day: 69.0,
    },
    planet: Orbit { perihelion_au: 1.0, eccentricity: 0.0, perihelion_argument_deg: 90.0 },
    dust: Dust {
      smallest_microns: 23.0,
      largest_microns: 690.0,
      grains_per_day: 20,
      speed_m_s: 2000.0,
      lifetime_days: 200.0,
    },
    seed: 23,
  }

  // The comet is 102° from the sun, and only on night 132 is a grain so near the sun.
  var simulation = Simulation(scene)
  expect simulation.advance(132 * 86_400).dust.count(speck => speck.position.length() < 0.1) == 1
  tonight = Sight.of(simulation.advance(132 * 86_400), 0.0)
  tomorrow = Sight.of(simulation.advance(133 * 86_400), 0.0)
  expect tonight.dust_tail.is_near(tomorrow.dust_tail, 3.0)
}

// A grain at the sun's surface has a light of 40,000, and grains can pass closer than that.
test "no one grain, however bright, lengthens the tail more than doubling all the dust does" (
  clumps: List<Clump>,
  stray: (Small, Small, u32),
) {
  planet = xyz(1.0, 1.0, 0.0)
  dust = clumps.flat_map(clump => clump.specks())
  with_stray = dust + [speck_of(stray.0, stray.1, 1.0 + F64(stray.2))]
  expect seen_from(planet, with_stray).dust_tail <= seen_from(planet, dust + dust).dust_tail
}

test "seven grains are too few to be seen, however bright they are" {
  planet = xyz(1.0, 1.0, 0.0)
  puff = puff_above_comet(1.0, 1e9)
  expect seen_from(planet, puff).dust_tail.is_near(45.0, 1e-9)
  expect seen_from(planet, puff.first_items(7)).dust_tail == 0.0
}

test "dust at the very edge of the glare lends no light to the dust outside it" {
  // The far puff is 45° from the head and 60° from the sun. The near one, 26.57° from the head and
  // 71.57° from the sun, is too faint to be seen alone.
  far = puff_above_comet(1.0, 30.0)
  near = far.map(speck => Speck { ..speck, position: xyz(1.5, 0.0, 0.0), light: 0.5 })
  planet = xyz(1.0, 1.0, 0.0)
  gas = GasTail(xyz(1.0, 0.0, 0.0), 1.0)
  snapshot = Snapshot { time: 0, planet, gas, dust: far + near, daily_light: 10.0 }
  edge = degrees_apart(planet, far[0].position, sun)
  expect Sight.of(snapshot, edge - 1e-9).dust_tail.is_near(26.565, 0.001)
  expect Sight.of(snapshot, edge).dust_tail == 0.0
}

test "from any site, the tails are as they would be without the dust that's below the horizon" (
  site: Site,
  clumps: List<Clump>,
) {
  planet = xyz(4.0, 1.0, 4.0)
  gas = GasTail(xyz(2.5, 0.0, 0.0), 1.0)
  viewing = site.viewing(planet, gas.head)
  dust = clumps.flat_map(clump => clump.specks())
  risen = dust.filter(speck => viewing.horizon.altitude(speck.position) > 0.0)
  siteless = Snapshot { time: 0, planet, gas, dust: risen, daily_light: 1.0 }
  expect Sight.of(Snapshot { ..siteless, dust, viewing }, 0.0)
    == Sight { ..Sight.of(siteless, 0.0), viewing }
}

test "dust on the horizon lends a tail no light, but dust that's lower than lowest_deg does" {
  // The head is overhead at midnight, and the puff is due north.
  planet = xyz(0.5, 0.0, 0.0)
  gas = GasTail(xyz(1.0, 0.0, 0.0), 1.0)
  viewing = Site { latitude_deg: 0.0, tilt_deg: 0.0 }.viewing(planet, gas.head)
  (height, length) = each((-1e-6, 0.0), (0.0, 0.0), (1e-6, 90.0))
  dust = List.filled(8, Speck {
    position: xyz(0.5 + height, 0.0, 1.0),
    light: 99.0,
    radius_microns: 1.0,
  })

  snapshot = Snapshot { time: 0, planet, gas, dust, daily_light: 10.0, viewing }
  expect Sight.of(snapshot, 0.0).dust_tail.is_near(length, 0.001)
}

type Turn = Int where -360 <= it <= 360
type Tilt = Int where 0 <= it <= 180

// Turning the whole scene changes nothing that the planet sees, but it changes every rounding.
test "a night ties with the same night turned, and loses to one with a millionth more tail" (
  turn: Turn,
  tilt: Tilt,
  is_dusty: Bool,
) {
  nights = [
    Night { number: 1, sight: turned_sight(0, 0, 30.0, is_dusty) },
    Night { number: 2, sight: turned_sight(turn, tilt, 30.0, is_dusty) },
    Night { number: 3, sight: turned_sight(0, 0, 30.0, is_dusty) },
    Night { number: 4, sight: turned_sight(turn, tilt, 30.000001, is_dusty) },
  ]

  expect best_nights(nights, 0.0, 4).map(night => Int(night.number)) == [4, 1, 2, 3]
}

// The longer tail, of dust or of gas, is seen square on and is `degrees` long.
fn turned_sight(turn: Turn, tilt: Tilt, degrees: F64, is_dusty: Bool) -> Sight {
  (x, y) = turned(1.0, 0.0, F64(turn))
  (level, z) = turned(1.0, 0.0, F64(tilt))
  head = xyz(x * level, y * level, z)
  length = degrees.to_radians().tan()
  end = Speck { position: head * (1.0 + length), light: 99.0, radius_microns: 1.0 }
  snapshot = Snapshot {
    time: 0,
    planet: head + xyz(-y, x, 0.0),
    gas: GasTail(head, if is_dusty { 0.001 } else { length }),
    dust: if is_dusty { List.filled(8, end) } else { [] },
    daily_light: 1.0,
  }

  Sight.of(snapshot, 0.0)
}
