// With no lifetime, a nucleus starts on day 0.
const dust = Dust {
  smallest_microns: 1.0,
  largest_microns: 100.0,
  grains_per_day: 1000,
  lifetime_days: 0.0,
}

fn circle(radius: Int) -> Orbit { Orbit { perihelion_au: F64(radius), eccentricity: 0.0 } }

test "half the distance from the sun releases four times the grains" {
  (perihelion_au, expected) = each((2.0, 250), (1.0, 1000), (0.5, 4000))
  var nucleus = Nucleus(Orbit { perihelion_au, eccentricity: 0.0 }, dust, [], 1)

  // The last grain may still be owed.
  expect expected - nucleus.release_until(86_400).size is 0 | 1
}

// By Kepler's second law, an inverse-square rate adds up to the angle swept over the angular
// momentum.
test "a comet that grazes the sun releases what Kepler's second law says" {
  grazer = Orbit { perihelion_au: 0.005, eccentricity: 1.0, perihelion_day: 1.0 }
  var nucleus = Nucleus(grazer, Dust { ..dust, grains_per_day: 10 }, [], 1)
  end = grazer.motion_on(2.0)
  swept = 2.0 * end.position.y.atan2(end.position.x)
  expected = 10.0 * swept / end.position.cross(end.velocity).length()
  expect F64(nucleus.release_until(2 * 86_400).size).is_near(expected, 2.0)
}

test "grains leave from the nucleus, with the sizes and speed that were asked for" {
  var nucleus = Nucleus(circle(1), dust, [], 1)
  grains = nucleus.release_until(4 * 86_400)
  var squared_speeds = 0.0
  for grain in grains {
    comet = circle(1).motion_on(to_days(grain.released_at))
    expect grain.start.position == comet.position
    expect 1.0 <= grain.radius_microns <= 100.0
    m_s = (grain.start.velocity - comet.velocity).length() * 1_731_457.0
    squared_speeds += m_s * m_s * grain.radius_microns
  }

  expect 1900 < grains.count(grain => grain.radius_microns < 10.0) < 2100
  expect (squared_speeds / F64(grains.size)).sqrt().is_near(500.0, 15.0)
}

test "each outburst releases its grains once, on its day, in whatever order they're listed" {
  outbursts: List<Outburst> = [
    Outburst { day: 1.5, grains: 7 },
    Outburst { day: 0.0, grains: 3 },
    Outburst { day: 1.0, grains: 20 },
    Outburst { day: 1.0, grains: 100 },
  ]

  // This far out, the steady release is a grain in 1,000 days.
  var nucleus = Nucleus(circle(1000), dust, outbursts, 1)
  expect nucleus.release_until(86_400).map(grain => grain.released_at) == [0, 0, 0]
  expect nucleus.release_until(2 * 86_400).map(grain => grain.released_at)
    == List.filled(120, 86_400) + List.filled(7, 129_600)
  expect nucleus.release_until(3 * 86_400).is_empty()
}

test "the grains are the same whether they're asked for by the hour or by the day" {
  var hourly = Nucleus(circle(1), dust, [Outburst { day: 0.3, grains: 50 }], 1)
  var daily = copy hourly
  var grains = List<Grain>()
  for hour in 1..=24 { grains.append(hourly.release_until(hour * 3600)) }
  expect grains == daily.release_until(86_400)
}

test "an outburst's grains leave at its own speed, and twice as fast at a quarter of the distance" {
  (radius, expected) = each((1, 3000.0), (4, 1500.0))
  outburst = Outburst { day: 0.0, grains: 4000, speed_m_s: 3000.0 }
  var nucleus = Nucleus(circle(radius), Dust { ..dust, largest_microns: 1.0 }, [outburst], 1)
  comet = circle(radius).motion_on(0.0)
  kicks =
    nucleus.release_until(1).map(grain => (grain.start.velocity - comet.velocity) * 1_731_457.0)
  expect kicks.size == 4000

  // They leave in any direction, so each axis has a third of the squared speed, and no drift.
  axis = each(0, 1, 2)
  along = kicks.map(kick => kick.component(axis))
  expect (3.0 * along.sum(m_s => m_s * m_s) / 4000.0).sqrt().is_near(expected, 0.04 * expected)
  expect (along.sum() / 4000.0).abs() < 0.04 * expected
}

test "dust with no speed of its own sets out just as the comet moves" {
  var nucleus = Nucleus(circle(1), Dust { ..dust, speed_m_s: 0.0 }, [], 1)
  grain = nucleus.release_until(3600)[0]
  expect grain.start == circle(1).motion_on(to_days(grain.released_at))
}

test "an outburst between two seconds isn't early" {
  var nucleus = Nucleus(circle(1000), dust, [Outburst { day: 1.000001, grains: 1 }], 1)
  expect nucleus.release_until(90_000).map(grain => grain.released_at) == [86_401]
}

test "any grain from any comet can be followed for any lifetime" (
  orbit: Orbit,
  sizes: Dust,
  speed_m_s: Speed,
) {
  outburst = Outburst { day: 0.0, grains: 20, speed_m_s }
  var nucleus = Nucleus(orbit, Dust { ..sizes, grains_per_day: 1 }, [outburst], 1)
  expect nucleus.launch(nucleus.now, speed_m_s).position_at(0).is_finite()

  nucleus.now = 0  // The days before the show could take seconds.
  for grain in nucleus.release_until(1) { expect grain.position_at(sizes.lifetime()).is_finite() }
}

test "the grains before day 0 are those that the same days would release within a show" {
  orbit = Orbit { perihelion_au: 0.2, eccentricity: 1.0, perihelion_day: 0.25 }
  var during = Nucleus(orbit, dust, [], 1)
  var before =
    Nucleus(Orbit { ..orbit, perihelion_day: -0.75 }, Dust { ..dust, lifetime_days: 1.0 }, [], 1)
  (expected, grains) = (during.release_until(86_400), before.release_until(0))
  expect grains.size == expected.size > 20_000
  for index, grain in grains {
    twin = expected[index]
    expect (grain.released_at + 86_400, grain.radius_microns)
      == (twin.released_at, twin.radius_microns)
    expect (grain.start.position - twin.start.position).length() < 1e-10
    expect (grain.start.velocity - twin.start.velocity).length() < 1e-10
  }
}
