// Follows Newton's law in small Runge-Kutta steps, and shares nothing with the solver.
fn stepped(start: Motion, days: F64, gravity: F64) -> Motion {
  steps = 4000
  h = days / F64(steps)
  var at = start.position, velocity = start.velocity
  for _ in 0..steps {
    k1 = pull(at, gravity)
    k2 = pull(at + velocity * (h / 2.0) + k1 * (h * h / 8.0), gravity)
    k3 = pull(at + velocity * h + k2 * (h * h / 2.0), gravity)
    at = at + velocity * h + (k1 + k2 * 2.0) * (h * h / 6.0)
    velocity = velocity + (k1 + k2 * 4.0 + k3) * (h / 6.0)
  }

  Motion { position: at, velocity }
}

fn pull(at: Vector, gravity: F64) -> Vector { at * (-gravity / at.length().powi(3)) }

fn is_close(a: Vector, b: Vector) -> Bool { (a - b).length() <= 1e-6 * b.length() }

test "a planet at 1 AU goes a quarter of the way round in a quarter of a year" {
  planet = Orbit { perihelion_au: 1.0, eccentricity: 0.0, perihelion_day: 10.0 }
  years = each(0.25, -0.75, 3.25)
  expect is_close(planet.motion_on(10.0 + years * 365.256898).position, xyz(0.0, 1.0, 0.0))
}

test "the three angles turn the orbit as astronomers expect" {
  polar = Orbit {
    perihelion_au: 2.0,
    eccentricity: 1.0,
    inclination_deg: 90.0,
    ascending_node_deg: 90.0,
  }

  expect is_close(polar.motion_on(0.0).position, xyz(0.0, 2.0, 0.0))
  expect is_close(polar.motion_on(0.0).velocity, xyz(0.0, 0.0, 0.0172021))

  tilted = Orbit { ..polar, inclination_deg: 30.0, perihelion_argument_deg: 90.0 }
  expect is_close(tilted.motion_on(0.0).position, xyz(-1.7320508, 0.0, 1.0))
}

test "every kind of path matches small steps of Newton's law" {
  orbit = Orbit {
    perihelion_au: 0.4,
    eccentricity: each(0.0, 0.6, 0.999999, 1.0, 3.0),
    inclination_deg: 130.0,
  }

  start = orbit.motion_on(each(-30.0, 0.0, 12.0))
  days = each(-40.0, 0.0, 0.01, 150.0)
  gravity = sun_gravity * each(1.0, 0.5, 0.0, -2.0)
  expected = stepped(start, days, gravity)
  expect is_close(start.after(days, gravity).position, expected.position)
  expect is_close(start.after(days, gravity).velocity, expected.velocity)
}

fn expect_on_orbit(orbit: Orbit, day: F64) {
  motion = orbit.motion_on(day)
  distance = motion.position.length()
  expect distance >= orbit.perihelion_au * (1.0 - 1e-9)

  vis_viva = sun_gravity * (2.0 / distance - (1.0 - orbit.eccentricity) / orbit.perihelion_au)
  expect (motion.velocity.length_squared() / vis_viva).is_near(1.0, 1e-6)
}

test "any orbit keeps its energy, and stays outside its perihelion" (orbit: Orbit, day: Day) {
  expect_on_orbit(orbit, day)
}

test "the most extreme orbits are solved" {
  orbit = Orbit {
    perihelion_au: each(0.005, 1000.0),
    eccentricity: each(0.0, 0.99, 0.9999999, 1.0, 1.0000001, 10.0),
  }

  expect_on_orbit(orbit, each(-1e6, -0.1, 5e-324, 1e-9, 777.0, 1.1e6))
}

test "a body stays on the outline that's drawn for it" {
  orbit = Orbit {
    perihelion_au: 0.5,
    eccentricity: each(0.0, 0.5, 1.0, 2.0),
    inclination_deg: 20.0,
  }

  position = orbit.motion_on(each(-60.0, 0.0, 25.0)).position
  expect orbit.outline().any(point => (point - position).length() < 0.02)
}
