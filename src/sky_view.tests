import ./canvas { Point }
import ./cloud { Speck }
import ./gas { GasTail }
import ./geometry { xyz }
import ./outlook { plain_outlook }
import ./pictures { Picture }
import ./ranking { best_nights }
import ./samples {
  expect_dust, expect_tails, grains_cut_off, is_shown, light_at, light_lantern, light_neowise,
  snapshot_on, sungrazer,
}
import ./simulation { Simulation }
import ./site { Site }
import ./survey { Survey }

const screen = Screen { width: 480, height: 270 }

// Returns the outlook and the field of view that a run with `--top 2` has.
fn show_of(scene: Scene, glare: Degrees = 15.0) -> (Outlook, Degrees) {
  nights = Survey.of(scene, glare).nights
  best = best_nights(nights, glare, 2)
  (Outlook { ..plain_outlook(glare), best }, choose_field(nights, best))
}

fn starless(glare: Degrees) -> Outlook { Outlook { best: [], glare, stars: [] } }

test "the comet's head is always in the picture" {
  (outlook, field) = show_of(light_lantern(), each(15.0, 180.0))
  snapshot = snapshot_on(each(0, 50, 78, 120))
  canvas = draw(outlook, field, light_lantern(), screen, snapshot)
  camera = aim(field, screen, snapshot)
  expect light_at(canvas, camera, snapshot.gas.head) is some(light) and light.y > 2.0
}

test "in the sky too, the gas tail leads straight away from the sun" {
  snapshot = snapshot_on(each(1, 40, 55, 78, 120))
  sight = Sight.of(snapshot, 0.0)
  tip_to_sun = degrees_apart(snapshot.planet, sun, snapshot.gas.tip())
  expect tip_to_sun.is_near(sight.to_sun + sight.gas_tail, 1e-9)
}

test "a comet that shares the planet's orbit is drawn, and never recommended" {
  scene = Scene { ..light_lantern(), comet: light_lantern().planet }
  (outlook, field) = show_of(scene, 0.0)
  expect outlook.best.is_empty()
  expect draw(outlook, field, scene, screen, snapshot_on(each(0, 9), scene))
    .at(240, 135)
    .is_finite()
}

test "the sun is where the planet sees it, and its glare ends in a ring at the glare angle" {
  glare: Degrees = each(8.0, 25.0)
  (outlook, field) = (starless(glare), 80.0)
  full_size = Screen { width: 960, height: 540 }
  snapshot = snapshot_on(60)
  canvas = draw(outlook, field, light_lantern(), full_size, snapshot)
  camera = aim(field, full_size, snapshot)

  // This looks west of the sun in tenths of a degree. Tonight both tails are to the east.
  toward_sun = (-snapshot.planet.y).atan2(-snapshot.planet.x)
  reds = List.filled_by(400, tenths => {
    angle = toward_sun - (F64(tenths) / 10.0).to_radians()
    point = snapshot.planet + xyz(angle.cos(), angle.sin(), 0.0)
    light_at(canvas, camera, point)?.x else panic("it's in the picture")
  })

  ring = (10.0 * glare).to_int() else panic("it's a small number")
  expect reds[0] > 50.0
  expect reds[..ring - 2].reversed().is_sorted()
  expect reds[ring] > 10.0 * reds[ring - 3]
  expect reds[ring - 3] > reds[ring + 3]
  expect reds[ring + 3..].all(red => red == reds[ring + 3])
}

test "the sky shows the gas on the far side of the head from the sun, and the dust where it is" {
  (outlook, field) = (starless(glare: 0.0), 120.0)
  snapshot = snapshot_on(each(40, 60, 78))
  camera = aim(field, screen, snapshot)
  expect_tails(
    draw(outlook, field, light_lantern(), screen, snapshot),
    draw(outlook, field, light_lantern(), screen, Snapshot { ..snapshot, dust: [] }),
    camera,
    snapshot,
  )
}

test "dust in the glare is still drawn" {
  (outlook, field) = (starless(glare: 180.0), 120.0)
  snapshot = snapshot_on(each(0, 60))
  camera = aim(field, screen, snapshot)
  whole = draw(outlook, field, light_lantern(), screen, snapshot)
  dustless = draw(outlook, field, light_lantern(), screen, Snapshot { ..snapshot, dust: [] })
  expect snapshot.dust.size > 100
  expect_dust(whole, dustless, camera, snapshot.dust.last_items(100))
}

test "the field of view suits the best night, or the longest tail if there's none" {
  nights = [
    Night { number: 1, sight: Sight { to_sun: 10.0, dust_tail: 60.0, gas_tail: 1.0 } },
    Night { number: 2, sight: Sight { to_sun: 50.0, dust_tail: 1.0, gas_tail: 20.0 } },
    Night { number: 3, sight: Sight { to_sun: 90.0, dust_tail: 0.0, gas_tail: 0.0 } },
    Night { number: 4, sight: Sight { to_sun: 1.0, dust_tail: 170.0, gas_tail: 0.0 } },
  ]

  (glare, field) = each((5.0, 102.0), (15.0, 30.0), (60.0, 1.0), (180.0, 160.0))
  camera = aim(choose_field(nights, best_nights(nights, glare, 9)), screen, snapshot_on(1))
  (top, bottom) = (camera.sky_ray(xy(239.5, -0.5)), camera.sky_ray(xy(239.5, 269.5)))
  expect degrees_apart(sun, top, bottom).is_near(field, 1e-9)
}

test "the camera moves with the planet, and looks down the tail with the head still in view" {
  field: Degrees = each(1.0, 20.0, 160.0)
  snapshot = snapshot_on(each(0, 40, 78, 120))
  camera = aim(field, screen, snapshot)
  middle = xy(239.5, 134.5)
  forward = snapshot.planet + camera.sky_ray(middle)
  expect camera.project(forward) is some(spot) and (spot.at - middle).length() < 1e-6
  expect camera.project(snapshot.gas.head) is some(head) and (head.at - middle).length() < 135.0
  expect degrees_apart(snapshot.planet, forward, snapshot.gas.tip())
    < Sight.of(snapshot, 0.0).gas_tail
}

test "the stars in a frame are as the planet sees them" {
  (outlook, field) = (plain_outlook(glare: 0.0), 80.0)
  snapshot = snapshot_on(40)
  var expected = draw(starless(glare: 0.0), field, light_lantern(), screen, snapshot)
  paint_stars(edit expected, aim(field, screen, snapshot), snapshot.planet, outlook.stars)
  canvas = draw(outlook, field, light_lantern(), screen, snapshot)
  for x in 0..screen.width {
    expect (canvas.at(x, 100) - expected.at(x, 100)).length() < 1e-9
  }
}

type Small = Int where -4 <= it <= 4
type FewGrains = Int where 1 <= it <= 10

test "whatever dust is in the glare, the caption is as it would be without that dust" (
  clumps: List<(Small, Small, FewGrains, u8)>,
  edge: (Small, Small),
) {
  // The glare ends at a place where there may be dust, so some is exactly at the glare angle.
  planet = xyz(0.0, 3.0, 0.0)
  glare = degrees_apart(planet, xyz(F64(edge.0), 0.0, F64(edge.1)), sun)
  dust = clumps.flat_map(((x, z, grains, light)) => {
    speck = Speck {
      position: xyz(F64(x), 0.0, F64(z)),
      light: 1.0 + F64(light),
      radius_microns: 1.0,
    }

    List.filled(grains, speck)
  })

  whole = Snapshot {
    time: 0,
    planet,
    gas: GasTail(xyz(3.0, 0.0, 0.0), 1.0),
    dust,
    daily_light: 1.0,
  }

  clear = dust.filter(speck => degrees_apart(planet, speck.position, sun) > glare)
  expect lengths_caption(whole, glare) == lengths_caption(Snapshot { ..whole, dust: clear }, 0.0)
}

fn lengths_caption(snapshot: Snapshot, glare: Degrees) -> Text {
  (outlook, field) = (starless(glare), 10.0)
  canvas = draw(outlook, field, light_lantern(), Screen { width: 340, height: 40 }, snapshot)
  words = Picture.parse(canvas.ppm()).captions(1).bottom_left
  expect words.starts_with("DUST") and words.contains("FROM SUN")
  words
}

test "a site changes only the captions, and no horizon is drawn" {
  (outlook, field) = (plain_outlook(glare: 15.0), 120.0)
  scene = Scene { ..light_lantern(), site: Site { latitude_deg: each(-50.0, 50.0) } }
  plain = draw(outlook, field, light_lantern(), screen, snapshot_on(70))
  sited = draw(outlook, field, scene, screen, snapshot_on(70, scene))
  for y in 17..screen.height - 17 {
    for x in 0..screen.width { expect sited.at(x, y) == plain.at(x, y) }
  }
}

test "after a close pass by the sun, the head moves at most a twentieth of the width each night" {
  scene = sungrazer(5.0 + F64(each(0..=10)) / 10.0)
  (_, field) = show_of(scene)
  var simulation = Simulation(scene), heads = List<Point>()
  for night in 10..=30 {
    snapshot = simulation.advance(night * 86_400)
    head = aim(field, screen, snapshot).project(snapshot.gas.head) else panic("it's in view")
    heads.push(head.at)
  }

  for i in 1..heads.size {
    expect (heads[i] - heads[i - 1]).length() <= F64(screen.width) / 20.0
  }
}

test "on the examples' ten best nights, most of the dust is in the picture" {
  // Each limit is the count of grains that this view cut off on that night when its camera still
  // followed the dust. They're measured and not derived, and keep those nights from showing less.
  (scene, first_night, most_cut_off) = each(
    (light_lantern(), 68, [17, 26, 40, 44, 47, 50, 55, 55, 77, 102]),
    (light_neowise(), 86, [1, 11, 30, 116, 230, 315, 389, 440, 483, 499]),
  )

  (_, field) = show_of(scene)
  var simulation = Simulation(scene)
  for index, most in most_cut_off {
    snapshot = simulation.advance((first_night + index) * 86_400)
    camera = aim(field, screen, snapshot)
    expect is_shown(camera, snapshot.gas.head) and is_shown(camera, snapshot.gas.tip())
    expect grains_cut_off(camera, snapshot) <= most
  }
}
