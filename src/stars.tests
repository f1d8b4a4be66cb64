import ./camera { Screen }

test "a star stays where it is in the sky as the planet moves" {
  eye = each(xyz(1.0, 0.0, 0.0), xyz(0.0, -30.0, 2.0))
  ahead = xyz(1.0, 0.0, 0.0)
  var canvas = Canvas(101, 101)
  camera = Camera.sky(Screen { width: 101, height: 101 }, eye, ahead, 60.0)
  paint_stars(edit canvas, camera, eye, [Star { direction: ahead, light: rgb(1.0, 2.0, 3.0) }])
  expect canvas.at(50, 50) == rgb(1.0, 2.0, 3.0)
}
