import tasks
import ./canvas { Light }
import ./cloud { Speck }
import ./gas
import ./geometry { xyz }
import ./nucleus { Dust, Outburst }
import ./orbit { Orbit }
import ./outlook { plain_outlook }
import ./pictures { Picture }
import ./samples { light_lantern, light_neowise, snapshot_on }
import ./scene { NightNumber }
import ./simulation { Snapshot }
import ./site { Site }
import ./sky_view { field_for }
import ./survey { Night, Sight }

type SmallSide = Int where 1 <= it <= 24

// A pixel that isn't a number would be saved as black, and nobody would know why.
test "any two orbits can be drawn, with a real amount of light in every pixel" (
  comet: Orbit,
  planet: Orbit,
  dust: Dust,
  gas_tail_au: gas.Length,
  glare: Degrees,
  size: (SmallSide, SmallSide),
  site: Site?,
) {
  scene = Scene {
    nights: 1,
    comet,
    planet,
    dust: Dust { ..dust, grains_per_day: 1 },
    outbursts: [Outburst { day: 0.0, grains: 20 }],
    gas_tail_au,
    site,
  }

  // Shedding for the whole lifetime could take billions of grains. This sheds at most 2,000 before
  // the show, and lets the outburst last the hour.
  affordable = min(2000.0 * comet.perihelion_au.powi(2), 100.0)
  brief = Dust { ..scene.dust, lifetime_days: min(dust.lifetime_days, affordable) }
  var simulation = Simulation(Scene { ..scene, dust: brief })
  snapshot = simulation.advance(seconds_per_hour)
  (outlook, field) = (plain_outlook(glare), field_for(Sight.of(snapshot, glare)))
  screen = Screen { width: size.0, height: size.1 }
  var views: List<Canvas> = [
    above_view.draw(scene, screen, snapshot),
    sky_view.draw(outlook, field, scene, screen, snapshot),
  ]
  if site is not none { views.push(dome_view.draw(outlook, scene, screen, snapshot)) }
  for canvas in views {
    for y in 0..canvas.height {
      for x in 0..canvas.width {
        light = canvas.at(x, y)
        expect light.is_finite() and light.x >= 0.0 and light.y >= 0.0 and light.z >= 0.0
      }
    }
  }
}

type NameLength = Int where 1 <= it <= 120
type WideEnough = Int where 340 <= it <= 500
type HourOfDay = Int where 0 <= it <= 23

test "whatever the comet's name, both views say which night it is, beside the whole verdict" (
  length: NameLength,
  width: WideEnough,
  night: NightNumber,
  hour: HourOfDay,
  glare: Degrees,
) {
  scene = Scene { ..light_lantern(), name: "é".repeat(length) }
  snapshot = Snapshot { ..snapshot_on(0), time: night * 86_400 + hour * 3600 }
  tonight = Night { number: night, sight: Sight.of(snapshot, glare) }
  screen = Screen { width, height: 100 }
  above = Picture.parse(above_view.draw(scene, screen, snapshot).ppm()).captions(1)
  outlook = Outlook { ..plain_outlook(glare), best: [tonight] }
  field = field_for(tonight.sight)
  sky = Picture.parse(sky_view.draw(outlook, field, scene, screen, snapshot).ppm()).captions(1)

  when = if hour == 0 { ", NIGHT {night}" } else { ", NIGHT {night} +{hour}H" }
  for captions in [above, sky] {
    expect captions.top_left.starts_with("?".repeat(min(length, 10)))
    expect captions.top_left.ends_with(when)
  }

  if tonight.sight.to_sun <= glare {
    expect sky.top_right == "LOST IN THE GLARE"
  } else if hour == 0 {
    expect sky.top_right == "BEST NIGHTS: NO. 1"
  } else {
    // With no verdict, the title may reach this corner, as it does from above.
    expect (sky.top_left, sky.top_right) == (above.top_left, above.top_right)
  }
}

type Field = F64 where 1.0 <= it <= 160.0

// The grains give no light, so they could only change a picture by moving its camera.
test "whatever the dust, both views are zoomed and aimed as they are with lifetime_days 0" (
  comet: Orbit,
  planet: Orbit,
  dust: Dust,
  grains: List<(i8, i8, i8)>,
  field: Field,
) {
  dusty = Scene { nights: 1, comet, planet, dust }
  bare = Scene { ..dusty, dust: Dust { ..dust, grains_per_day: 1, lifetime_days: 0.0 } }
  empty = snapshot_on(0, bare)
  dark = Snapshot {
    ..empty,
    dust: grains.map(((x, y, z)) => {
      Speck { position: xyz(F64(x), F64(y), F64(z) + 0.5), light: 0.0, radius_microns: 1.0 }
    }),
  }

  outlook = plain_outlook(glare: 15.0)
  screen = Screen { width: 30, height: 60 }
  expect middle_of(above_view.draw(dusty, screen, dark))
    == middle_of(above_view.draw(bare, screen, empty))
  expect middle_of(sky_view.draw(outlook, field, dusty, screen, dark))
    == middle_of(sky_view.draw(outlook, field, bare, screen, empty))
}

// Returns the pixels between the captions.
fn middle_of(canvas: Canvas) -> List<Light> {
  List.filled_by(canvas.width * (canvas.height - 34), at => {
    canvas.at(at % canvas.width, 17 + at / canvas.width)
  })
}

// 8192 by 8192 has to fit in 6 GB. This is that much for each pixel, less a tenth that's left
// for the grains and the program itself.
fn memory_for(screen: Screen) -> tasks.Limits {
  tasks.Limits { memory: 5_400_000_000 / (8192 * 8192) * screen.width * screen.height }
}

test "NEOWISE's best dome is drawn in its share of 6 GB" {
  scene = light_neowise()
  snapshot = snapshot_on(91, scene)
  outlook = plain_outlook(glare: 15.0)
  screen = Screen { width: 512, height: 512 }
  size = tasks.isolated(limits: memory_for(screen), () => {
    dome_view.draw(outlook, scene, screen, snapshot).ppm().size
  })

  expect size > 3 * 512 * 512
}

type MiddlingSide = Int where 150 <= it <= 250

test "every view, of any shape, is drawn in its share of 6 GB" (
  width: MiddlingSide,
  height: MiddlingSide,
) {
  scene = light_neowise()
  snapshot = snapshot_on(0, scene)
  (outlook, field) = (plain_outlook(glare: 15.0), field_for(Sight.of(snapshot, 15.0)))
  screen = Screen { width, height }
  sizes = tasks.isolated(limits: memory_for(screen), () => {
    above = above_view.draw(scene, screen, snapshot).ppm().size
    planet = sky_view.draw(outlook, field, scene, screen, snapshot).ppm().size
    [above, planet, dome_view.draw(outlook, scene, screen, snapshot).ppm().size]
  })

  expect sizes.all(size => size > 3 * min(width, height).pow(2))
}
