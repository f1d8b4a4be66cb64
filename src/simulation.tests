import ./samples { light_lantern }

test "a show starts with no dust" {
  var simulation = Simulation(light_lantern())
  expect simulation.advance(0).dust.is_empty()
}

test "a moment looks the same however many were looked at before it" {
  var stepping = Simulation(light_lantern()), leaping = Simulation(light_lantern())
  for hour in 0..2400 by 77 { _ = stepping.advance(hour * 3600) }
  expect stepping.advance(2400 * 3600) == leaping.advance(2400 * 3600)
  expect stepping.cloud.retired == leaping.cloud.retired
  expect stepping.cloud.retired > 0
}
