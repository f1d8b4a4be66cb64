import ./gas { GasTail, Length }
import ./pictures { Picture }
import ./samples {
  expect_tails, grains_cut_off, is_shown, light_at, light_lantern, light_neowise, snapshot_on,
  sungrazer,
}
import ./simulation { Simulation }

test "the sun, the planet and the comet are always in the picture" {
  screen = each(Screen { width: 480, height: 270 }, Screen { width: 270, height: 300 })
  snapshot = snapshot_on(each(0, 55, 120))
  camera = aim(screen, snapshot)
  canvas = draw(light_lantern(), screen, snapshot)
  for body in [sun, snapshot.planet, snapshot.gas.head] {
    expect light_at(canvas, camera, body) is some(light) and light.y > 2.0
  }
}

const half_size = Screen { width: 480, height: 270 }

test "the map shows the gas on the far side of the head from the sun, and the dust where it is" {
  snapshot = snapshot_on(each(40, 60, 78))
  expect_tails(
    draw(light_lantern(), half_size, snapshot),
    draw(light_lantern(), half_size, Snapshot { ..snapshot, dust: [] }),
    aim(half_size, snapshot),
    snapshot,
  )
}

test "the sun is yellow and the planet is blue, and each has its own name below it" {
  snapshot = snapshot_on(60)
  camera = aim(half_size, snapshot)
  canvas = draw(light_lantern(), half_size, snapshot)
  expect light_at(canvas, camera, sun) is some(yellow) and yellow.x > 5.0 * yellow.z
  expect light_at(canvas, camera, snapshot.planet) is some(blue) and blue.z > 5.0 * blue.x

  picture = Picture.parse(canvas.ppm())
  expect picture.label_below(place(camera, sun), 3) == "SUN"
  expect picture.label_below(place(camera, snapshot.planet), 4) == "HOME"
}

test "each orbit is drawn through where its body has been" {
  orbit = each(light_lantern().planet, light_lantern().comet)
  snapshot = Snapshot { ..snapshot_on(60), dust: [] }
  camera = aim(half_size, snapshot)
  canvas = draw(light_lantern(), half_size, snapshot)
  behind = orbit.motion_on(45.0).position
  expect light_at(canvas, camera, behind) is some(on)
    and light_at(canvas, camera, behind * 0.8) is some(off)
    and on.y > 10.0 * off.y
}

test "after a close pass by the sun, the width changes by at most a tenth each night" {
  scene = sungrazer(5.0 + F64(each(0..=10)) / 10.0)
  var simulation = Simulation(scene), scales = List<F64>()
  for night in 10..=30 {
    scales.push(aim(half_size, simulation.advance(night * 86_400)).scale)
  }

  for i in 1..scales.size { expect (scales[i - 1] / scales[i]).is_near(1.0, 0.1) }
}

test "on the examples' ten best nights, hardly a grain is outside the picture" {
  // Each limit is the count of grains that this view cut off on that night when its camera still
  // followed the dust. They're measured and not derived, and keep those nights from showing less.
  (scene, first_night, most_cut_off) = each(
    (light_lantern(), 68, [0, 0, 0, 0, 0, 0, 0, 0, 0, 0]),
    (light_neowise(), 86, [12, 12, 12, 14, 14, 11, 10, 7, 5, 4]),
  )

  var simulation = Simulation(scene)
  for index, most in most_cut_off {
    snapshot = simulation.advance((first_night + index) * 86_400)
    camera = aim(half_size, snapshot)
    expect is_shown(camera, snapshot.gas.head) and is_shown(camera, snapshot.gas.tip())
    expect grains_cut_off(camera, snapshot) <= most
  }
}

test "on any orbits, the picture holds the sun, the planet, the head and the gas tail" (
  comet: Orbit,
  planet: Orbit,
  length: Length,
  screen: Screen,
) {
  gas = GasTail(comet.motion_on(0.0).position, length)
  snapshot = Snapshot {
    time: 0,
    planet: planet.motion_on(0.0).position,
    gas,
    dust: [],
    daily_light: 1.0,
  }

  for point in [sun, snapshot.planet, gas.head, gas.tip()] {
    expect is_shown(aim(screen, snapshot), point)
  }
}
