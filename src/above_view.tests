import ./samples { light_at, light_lantern, snapshot_on }

test "the sun, the planet and the comet are always in the picture" {
  screen = each(Screen { width: 480, height: 270 }, Screen { width: 270, height: 300 })
  snapshot = snapshot_on(each(0, 55, 120))
  camera = aim(light_lantern(), screen, snapshot)
  canvas = draw(light_lantern(), screen, snapshot)
  for body in [sun, snapshot.planet, snapshot.comet()] {
    expect light_at(canvas, camera, body) is some(light) and light.y > 2.0
  }
}
