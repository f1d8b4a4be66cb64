import ./camera { Screen }
import ./canvas { black }
import ./cloud { Speck }
import ./gas { GasTail }
import ./geometry { Vector, sun, xyz }

// The sun is at pixel (100, 100), and an AU is 40 pixels.
fn painted(head: Vector, dust: List<Speck>, daily_light: F64 = 1.0) -> Canvas {
  camera = Camera.above(Screen { width: 201, height: 201 }, sun, 201.0 / 40.0)
  snapshot = Snapshot { time: 0, planet: sun, gas: GasTail(head, 1.0), dust, daily_light }
  var canvas = Canvas(201, 201)
  paint_comet(edit canvas, camera, snapshot)
  canvas
}

test "the gas is painted blue, on the far side of the head from the sun" {
  (x, y) = each((1, 0), (0, 1), (-1, 0), (0, -1))
  canvas = painted(xyz(F64(x), F64(y), 0.0), [])
  beyond = canvas.at(100 + 55 * x, 100 - 55 * y)
  expect beyond.z > 0.1 and beyond.z > 5.0 * beyond.x
  expect canvas.at(100 + 25 * x, 100 - 25 * y) == black
}

test "a grain is painted a warm color, where it is" {
  speck = Speck { position: xyz(-1.0, 2.0, 0.0), light: 1.0, radius_microns: 10.0 }
  canvas = painted(xyz(1.0, 0.0, 0.0), [speck])
  expect canvas.at(60, 20).x > canvas.at(60, 20).z > 0.01
  expect canvas.at(60, 30) == black
}

test "the gas is painted out to the tip that's measured, and no farther" {
  canvas = painted(xyz(1.0, 0.0, 0.0), [])
  for x in 141..180 { expect canvas.at(x, 100).z > 0.001 }
  expect canvas.at(184, 100).z < 0.0001
}

// Adds up the red in the half of the picture that the gas isn't in.
fn dust_light(dust: List<Speck>, daily_light: F64 = 1.0) -> F64 {
  canvas = painted(xyz(1.0, 0.0, 0.0), dust, daily_light)
  List.filled_by(100 * 201, at => canvas.at(at % 100, at / 100).x).sum()
}

test "every grain adds its own light, measured against one day's dust" {
  speck = Speck { position: xyz(-1.0, 1.0, 0.0), light: 1.0, radius_microns: 10.0 }
  one = dust_exposure * 40.0 * 40.0
  expect dust_light([]) == 0.0
  expect dust_light([speck]).is_near(one, 1e-9)
  expect dust_light([Speck { ..speck, light: 0.25 }]).is_near(one / 4.0, 1e-9)
  expect dust_light(List.filled(5000, speck), 5000.0).is_near(one, 1e-9)
}
