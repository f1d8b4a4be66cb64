const screen = Screen { width: 200, height: 100 }

fn Camera.shows(self, point: Vector, x: F64, y: F64) -> Bool {
  @project(point) is some(spot) and (spot.at - xy(x, y)).length() < 1e-9
}

test "from above, x goes right and y goes up" {
  camera = Camera.above(screen, xyz(1.0, 0.0, 0.0), 4.0)
  expect camera.shows(xyz(1.0, 0.0, 7.0), 99.5, 49.5)
  expect camera.shows(xyz(2.0, 2.0, 0.0), 124.5, -0.5)
}

test "the sky has north up, fills the field, and isn't mirrored" {
  eye = xyz(5.0, 0.0, 0.0)
  camera = Camera.sky(screen, eye, along_x, 90.0)
  expect camera.shows(xyz(9.0, 0.0, 0.0), 99.5, 49.5)
  expect camera.shows(xyz(6.0, 0.0, 1.0), 99.5, -0.5)
  expect camera.shows(xyz(6.0, 1.0, 0.0), 49.5, 49.5)
  expect camera.project(eye) is none
  expect camera.project(xyz(4.0, 0.0, 0.0)) is none
}

test "a camera can look straight at a pole" {
  expect Camera.sky(screen, north, north, 90.0).shows(xyz(1.0, 0.0, 2.0), 149.5, 49.5)
}

test "what lies along a pixel's ray is shown at that pixel" (x: u8, y: u8) {
  camera = Camera.sky(screen, north, xyz(0.0, -0.6, 0.8), 120.0)
  expect camera.shows(north + camera.sky_ray(xy(F64(x), F64(y))), F64(x), F64(y))
}

test "in the sky, what's twice as far away looks half as large" {
  camera = Camera.sky(screen, north, along_x, 90.0)
  distance: F64 = each(1.0, 2.0)
  expect camera.project(north + along_x * distance)?.pixels_per_au == camera.scale / distance
}

// East is along x, and a degree is one pixel.
const dome = Camera.dome(
  Screen { width: 180, height: 180 },
  Horizon { eye: along_x, up: xyz(0.0, 0.0, 1.0), north: xyz(0.0, 1.0, 0.0) },
)

test "a dome has the zenith at its center, north at the top and east at the left" {
  expect dome.shows(xyz(1.0, 0.0, 5.0), 89.5, 89.5)
  expect dome.shows(xyz(1.0, 2.0, 2.0), 89.5, 44.5)

  degrees: F64 = each(1.0, 30.0, 89.9)
  expect dome.shows(xyz(1.0 + degrees.to_radians().tan(), 0.0, 1.0), 89.5 - degrees, 89.5)
}

test "a dome has a place for what's on the horizon, and none for what's below" {
  expect dome.shows(xyz(2.0, 0.0, 0.0), -0.5, 89.5)
  expect dome.project(each(along_x, xyz(1.0, 1.0, -0.001))) is none
}

// Returns the direction that `dome` should show this many pixels right of its center, and below it.
fn dome_ray(from_center: Point) -> Vector {
  from_zenith = from_center.length().to_radians()
  level = xyz(-from_center.x, -from_center.y, 0.0).normalize_or_zero()
  level * from_zenith.sin() + xyz(0.0, 0.0, from_zenith.cos())
}

test "on a dome, what lies along a pixel's ray is shown there if that's inside the circle" (
  x: u8,
  y: u8,
) {
  pixel = xy(F64(x), F64(y))
  from_center = pixel - xy(89.5, 89.5)
  is_inside = from_center.length() < 90.0
  expect dome.shows(along_x + dome_ray(from_center), pixel.x, pixel.y) == is_inside
}
