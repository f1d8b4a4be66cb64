import ./camera { Screen }
import ./canvas { black }
import ./cloud { Speck }
import ./gas { GasTail }
import ./geometry { Vector, sun, xyz }

// The sun is at pixel (100, 100), and an AU is 40 pixels.
fn painted(head: Vector, dust: List<Speck>) -> Canvas {
  camera = Camera.above(Screen { width: 201, height: 201 }, sun, 201.0 / 40.0)
  snapshot = Snapshot { time: 0, planet: sun, gas: GasTail(head, 1.0), dust, daily_light: 1.0 }
  var canvas = Canvas(201, 201)
  paint_comet(edit canvas, camera, snapshot)
  canvas
}

test "the gas is painted blue, on the far side of the head from the sun" {
  (x, y) = each((1, 0), (0, 1), (-1, 0), (0, -1))
  canvas = painted(xyz(F64(x), F64(y), 0.0), [])
  beyond = canvas.at(100 + 55 * x, 100 - 55 * y)
  expect beyond.z > 0.1 and beyond.z > 5.0 * beyond.x
  expect canvas.at(100 + 25 * x, 100 - 25 * y) == black
}

test "a grain is painted a warm color, where it is" {
  speck = Speck { position: xyz(-1.0, 2.0, 0.0), light: 1.0, radius_microns: 10.0 }
  canvas = painted(xyz(1.0, 0.0, 0.0), [speck])
  expect canvas.at(60, 20).x > canvas.at(60, 20).z > 0.01
  expect canvas.at(60, 30) == black
}
