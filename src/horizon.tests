import ./geometry { xyz }

// East is along x.
const level = Horizon { eye: xyz(3.0, 0.0, 0.0), up: xyz(0.0, 0.0, 1.0), north: xyz(0.0, 1.0, 0.0) }

fn place(east: F64, north: F64, up: F64) -> Text {
  point = level.eye + xyz(east, north, up)
  "{level.altitude(point).to_fixed(2)} at {level.azimuth(point)}"
}

test "the azimuth goes from north through east, and the altitude from the horizon up" {
  expect place(0.0, 2.0, 2.0) == "45.00 at 0"
  expect place(2.0, 0.0, 0.0) == "0.00 at 90"
  expect place(0.0, -2.0, -2.0) == "-45.00 at 180"
  expect place(-2.0, 0.0, 0.0) == "0.00 at 270"
}

test "an azimuth just west of north rounds to 0, and not to 360" {
  expect place(-0.008, 1.0, 0.0) == "0.00 at 0"
  expect place(-0.009, 1.0, 0.0) == "0.00 at 359"
}

test "a rounding error doesn't move a point off the horizon or the zenith" {
  error: F64 = each(-1e-15, 0.0, 1e-15)
  expect place(1.0, 0.0, error) == "0.00 at 90"
  expect place(error, error, 1.0) == "90.00 at 0"
  expect level.is_risen(xyz(4.0, 0.0, 1e-9)) and not level.is_risen(xyz(4.0, 0.0, error))
}
