import tasks
import ./nucleus { Dust, Outburst }
import ./orbit { Orbit }
import ./samples { light_lantern, snapshot_on }

test "a show starts with one lifetime's dust" {
  // At 0.7 AU, 60 days at 20 grains a day make 2,448.98.
  expect snapshot_on(0, circling_at(0.7)).dust.size == 2448
}

test "a moment looks the same however many were looked at before it" {
  var stepping = Simulation(light_lantern()), leaping = Simulation(light_lantern())
  for hour in 0..2400 by 77 { _ = stepping.advance(hour * 3600) }
  expect stepping.advance(2400 * 3600) == leaping.advance(2400 * 3600)
  expect stepping.cloud.retired == leaping.cloud.retired
  expect stepping.cloud.retired > 0
}

fn circling_at(radius_au: F64) -> Scene {
  Scene { ..light_lantern(), comet: Orbit { perihelion_au: radius_au, eccentricity: 0.0 } }
}

test "at 1 AU, the gas tail is as long as the scene asks" {
  gas_tail_au: F64 = each(0.001, 0.7, 10.0)
  snapshot = snapshot_on(3, Scene { ..circling_at(1.0), gas_tail_au })
  expect snapshot.gas.tip().length().is_near(1.0 + gas_tail_au, 1e-9)
}

test "another seed moves every grain, and changes nothing else" {
  usual = snapshot_on(5)
  seed = each(0, 2, -1, (1 << 32) + 1, Int.min_value(), Int.max_value())
  other = snapshot_on(5, Scene { ..light_lantern(), seed })
  expect other.dust.size == usual.dust.size > 0
  for index, speck in other.dust { expect speck.position != usual.dust[index].position }
  expect Snapshot { ..other, dust: usual.dust } == usual
}

// These times are in eighths of a day, which a float holds exactly.
type Eighths = Int where 0 <= it <= 48
type FewGrains = Int where 1 <= it <= 5

test "an outburst shows from just after its moment until the scene's lifetime is over" (
  bursts: List<(Eighths, FewGrains)>,
  life: Eighths,
) {
  // This far out, the steady release is too slow to add a grain.
  var simulation = Simulation(Scene {
    ..circling_at(1000.0),
    dust: Dust { ..light_lantern().dust, lifetime_days: F64(life) / 8.0 },
    outbursts: bursts.map(((at, grains)) => Outburst { day: F64(at) / 8.0, grains }),
  })

  for now in 0..=100 {
    released = bursts.sum(((at, grains)) => if at < now { Int(grains) } else { 0 })
    showing = bursts.sum(((at, grains)) => if at < now < at + life { Int(grains) } else { 0 })
    expect simulation.advance(now * 10_800).dust.size == showing
    expect (simulation.cloud.released, simulation.cloud.retired) == (released, released - showing)
  }
}

test "a day's fresh dust at 1 AU has the same brightness, however many grains it's made of" {
  dust = Dust { ..light_lantern().dust, grains_per_day: each(200, 5000), lifetime_days: 100.0 }
  snapshot = snapshot_on(1, Scene { ..circling_at(1.0), dust })
  fresh = snapshot.dust.last_items(dust.grains_per_day)
  expect (fresh.sum(speck => speck.light) / snapshot.daily_light).is_near(1.0, 0.01)
}

test "a leap of a year doesn't need memory for the grains that came and went on the way" {
  // All the year's grains would take 23 MB, and a day's take 64 KB.
  dust = Dust { ..light_lantern().dust, grains_per_day: 1000, lifetime_days: 1.0 }
  scene = Scene { ..circling_at(1.0), dust }
  tracked = tasks.isolated(limits: tasks.Limits { memory: 4 << 20 }, () => {
    snapshot_on(365, scene).dust.size
  })

  expect 990 <= tracked <= 1010
}

type FewDays = F64 where 0.0 <= it <= 12.0
type FewHours = Int where 0 <= it <= 200
type NearSun = F64 where 0.3 <= it <= 2.0

test "a comet has as much dust, and the same gas tail, however late the show opens" (
  orbit: Orbit,
  perihelion_au: NearSun,
  lifetime_days: FewDays,
  delay: FewHours,
  hour: FewHours,
) {
  comet = Orbit { ..orbit, perihelion_au, perihelion_day: 3.0 }
  dust = Dust { ..light_lantern().dust, grains_per_day: 10, lifetime_days }
  early = Scene { ..light_lantern(), comet, dust, outbursts: [] }
  late = Scene { ..early, comet: Orbit { ..comet, perihelion_day: 3.0 - F64(delay) / 24.0 } }
  (early_time, late_time) = ((delay + hour) * 3600, hour * 3600)

  // A grain may fall on either side of each end of the lifetime.
  var first = Simulation(early), second = Simulation(late)
  (sooner, later) = (first.advance(early_time), second.advance(late_time))
  expect (sooner.dust.size - later.dust.size).abs() <= 2
  expect (sooner.gas.tip() - later.gas.tip()).length() < 1e-9
}

test "the count of grains starts one lifetime before day 0, and none is tracked early" (
  lifetime_days: FewDays,
  hour: FewHours,
) {
  dust = Dust { ..light_lantern().dust, grains_per_day: 1000, lifetime_days }
  var simulation = Simulation(Scene { ..circling_at(1.0), dust })
  tracked = simulation.advance(hour * 3600).dust.size
  cloud = simulation.cloud

  // The last grain may still be owed, and the lifetime is rounded up to a whole second.
  expect -1.001 < F64(cloud.released) - 1000.0 * (lifetime_days + F64(hour) / 24.0) < 0.012
  expect cloud.released == tracked + cloud.retired
  expect cloud.grains.all(grain => grain.released_at < hour * 3600)
}

test "for any lifetime, a moment looks the same whichever were looked at before it" (
  lifetime_days: FewDays,
  hours: List<FewHours>,
) {
  scene = Scene { ..circling_at(0.7), dust: Dust { ..light_lantern().dust, lifetime_days } }
  var stepping = Simulation(scene)
  for hour in hours.sorted() { _ = stepping.advance(hour * 3600) }
  expect stepping.advance(9 * 86_400) == snapshot_on(9, scene)
}
