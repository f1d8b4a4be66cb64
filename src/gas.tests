import ./geometry { xyz }
import ./orbit { Orbit }

test "the tail has its given length at 1 AU, and is longer nearer the sun" {
  expect GasTail(xyz(0.0, -1.0, 0.0), 0.25).tip() == xyz(0.0, -1.25, 0.0)
  expect GasTail(xyz(0.5, 0.0, 0.0), 0.25).length().is_near(0.4, 1e-12)
  expect GasTail(xyz(0.0, 0.0, 3.0), 0.25).length().is_near(0.05, 1e-12)
}

test "the tail points away from the sun, coming or going" (orbit: Orbit, day: i16, length: Length) {
  head = orbit.motion_on(F64(day)).position
  tail = GasTail(head, length)
  expected = head + head.normalize_or_zero() * tail.length()
  expect tail.length() > 0.0
  expect (tail.tip() - expected).length() <= 1e-14 * expected.length()
}
