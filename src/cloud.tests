import ./orbit { Orbit }

const comet = Orbit { perihelion_au: 0.5, eccentricity: 1.0 }
const ten_days = 864_000

fn grain_at(released_at: Second, radius_microns: F64 = 1.0) -> Grain {
  Grain { released_at, start: comet.motion_on(to_days(released_at)), radius_microns }
}

test "a grain is tracked from its release to the last second of its life" {
  var cloud = Cloud(100, 0)
  cloud.advance(10, [grain_at(5), grain_at(10)])
  expect cloud.specks()[1].position == grain_at(10).start.position
  expect cloud.specks()[1].light.is_near(4.0, 1e-6)

  cloud.advance(104, [])
  expect (cloud.released, cloud.grains.size, cloud.retired) == (2, 2, 0)

  cloud.advance(105, [])
  expect (cloud.released, cloud.grains.size, cloud.retired) == (2, 1, 1)
}

test "a grain that comes and goes between two looks is still counted" {
  var cloud = Cloud(100, 0)
  cloud.advance(1000, [grain_at(5)])
  expect (cloud.released, cloud.grains.size, cloud.retired) == (1, 0, 1)
}

test "smaller grains are pushed farther out, and trail behind the comet" {
  head = comet.motion_on(10.0).position
  var farthest = head.length()
  for microns in [1000.0, 10.0, 1.0, 0.57, 0.2] {
    position = grain_at(0, microns).position_at(ten_days)
    expect position.length() > farthest
    expect head.cross(position).z < 0.0
    farthest = position.length()
  }
}

test "a grain of 0.57 microns flies straight" {
  grain = grain_at(0, 0.57)
  straight = grain.start.position + grain.start.velocity * 10.0
  expect (grain.position_at(ten_days) - straight).length() < 1e-10
}

test "a grain fades evenly through its life, and is lit by the sun where it is now" {
  var cloud = Cloud(4 * ten_days, 0)
  cloud.advance(4 * ten_days, [grain_at(ten_days, 2.0)])
  speck = cloud.specks()[0]
  expect speck.position == grain_at(ten_days, 2.0).position_at(4 * ten_days)
  expect (speck.light * speck.position.length_squared()).is_near(0.25, 1e-12)
  expect speck.radius_microns == 2.0
}
