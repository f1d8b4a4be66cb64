import ./ranking { best_nights }
import ./samples { light_at, light_lantern, snapshot_on }
import ./survey { Survey }

const screen = Screen { width: 480, height: 270 }

fn view_of(scene: Scene, glare: Degrees = 15.0) -> SkyView {
  nights = Survey.of(scene).nights
  SkyView(nights, best_nights(nights, glare, 2), glare, 1)
}

test "the comet's head is always in the picture" {
  view = view_of(light_lantern(), each(15.0, 180.0))
  snapshot = snapshot_on(each(0, 50, 78, 120))
  canvas = view.draw(light_lantern(), screen, snapshot)
  camera = view.aim(light_lantern(), screen, snapshot)
  expect light_at(canvas, camera, snapshot.comet()) is some(light) and light.y > 2.0
}

test "in the sky too, the gas tail leads straight away from the sun" {
  snapshot = snapshot_on(each(1, 40, 55, 78, 120))
  sight = Sight.of(snapshot)
  tip_to_sun = degrees_apart(snapshot.planet, sun, snapshot.gas.tip())
  expect tip_to_sun.is_near(sight.to_sun + sight.gas_tail, 1e-9)
}

test "a frame gives a recommended night's rank" {
  view = view_of(light_lantern())
  second = view.best[1]
  expect view.verdict(second.number * 86_400, second.sight) == "best nights: no. 2"
  expect view.verdict(86_400, second.sight) == ""
}

test "a comet that shares the planet's orbit is drawn, and never recommended" {
  scene = Scene { ..light_lantern(), comet: light_lantern().planet }
  view = view_of(scene, 0.0)
  expect view.best.is_empty()
  expect view.draw(scene, screen, snapshot_on(each(0, 9), scene)).at(240, 135).is_finite()
}
