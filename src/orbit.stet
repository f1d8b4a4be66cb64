// Motion around the sun, in AU and days. Paths are solved and not stepped, so where a body is
// doesn't depend on how often anyone looks.
import json { Json }
import math { tau }
import ./geometry { Vector, xyz }

// The sun's pull at 1 AU, in AU per day squared. It's the square of Gauss's constant.
pub const sun_gravity = 0.01720209895 * 0.01720209895

// The sun's surface is just inside 0.005 AU.
type Perihelion = F64 where 0.005 <= it <= 1000.0, "must be 0.005 to 1000"
type Eccentricity = F64 where 0.0 <= it <= 10.0, "must be 0 to 10"
type Inclination = F64 where 0.0 <= it <= 180.0, "must be 0 to 180"
type Turn = F64 where -360.0 <= it <= 360.0, "must be -360 to 360"
type Day = F64 where -1e6 <= it <= 1e6, "must be -1000000 to 1000000"

pub data Orbit {
  perihelion_au: Perihelion,
  eccentricity: Eccentricity,
  inclination_deg: Inclination = 0.0,
  ascending_node_deg: Turn = 0.0,
  perihelion_argument_deg: Turn = 0.0,
  perihelion_day: Day = 0.0,
}

pub Orbit is Json

pub data Motion { position: Vector, velocity: Vector }

pub fn Orbit.motion_on(self, day: F64) -> Motion {
  speed = (sun_gravity * (1.0 + @eccentricity) / @perihelion_au).sqrt()
  at_perihelion = Motion {
    position: @direction(0.0) * @perihelion_au,
    velocity: @direction(tau / 4.0) * speed,
  }

  at_perihelion.after(day - @perihelion_day, sun_gravity)
}

// Returns points along the orbit, for drawing it. An open orbit is followed nearly to its
// asymptotes.
pub fn Orbit.outline(self) -> List<Vector> {
  limit = 0.999999 * (-1.0 / max(@eccentricity, 1.0)).acos()
  List.filled_by(721, step => {
    anomaly = limit * (F64(step) / 720.0 * tau / 2.0).cos()  // The steps are finest far out.
    distance = @perihelion_au * (1.0 + @eccentricity) / (1.0 + @eccentricity * anomaly.cos())
    @direction(anomaly) * distance
  })
}

// Returns the unit vector in the orbit's plane that's `anomaly` radians past perihelion.
fn Orbit.direction(self, anomaly: F64) -> Vector {
  node = @ascending_node_deg.to_radians()
  tilt = @inclination_deg.to_radians()
  to_node = xyz(node.cos(), node.sin(), 0.0)
  to_summit = xyz(-node.sin() * tilt.cos(), node.cos() * tilt.cos(), tilt.sin())
  past_node = @perihelion_argument_deg.to_radians() + anomaly
  to_node * past_node.cos() + to_summit * past_node.sin()
}

// Returns the motion `days` later, or earlier if that's negative. `gravity` is the net pull at
// 1 AU, which is negative for a grain that sunlight pushes harder than the sun pulls.
//
// This uses universal variables (Danby, Fundamentals of Celestial Mechanics), since one formula
// then covers ellipses, parabolas, hyperbolas and repulsion.
pub fn Motion.after(self, days: F64, gravity: F64) -> Motion {
  // Going back in time is going forward with the velocity reversed.
  sense = if days < 0.0 { -1.0 } else { 1.0 }
  velocity = @velocity * sense
  distance = @position.length()
  conic = Conic {
    gravity,
    distance,
    outward: @position.dot(velocity),
    binding: 2.0 * gravity / distance - velocity.length_squared(),
  }

  end = conic.point_after(days.abs())
  f = 1.0 - gravity * end.g2 / distance
  g = distance * end.g1 + conic.outward * end.g2
  f_rate = -gravity * end.g1 / (distance * end.distance)
  g_rate = 1.0 - gravity * end.g2 / end.distance
  Motion {
    position: @position * f + velocity * g,
    velocity: (@position * f_rate + velocity * g_rate) * sense,
  }
}

// A path, as seen from where it starts.
type Conic {
  gravity: F64,
  distance: F64,
  outward: F64,  // The distance times the speed away from the sun.
  binding: F64,  // Minus twice the energy, so it's positive for an ellipse.
}

// g1 and g2 are Stumpff's G functions at the point.
type ConicPoint { days: F64, distance: F64, g1: F64, g2: F64 }

fn Conic.point_at(self, anomaly: F64) -> ConicPoint {
  (c2, c3) = stumpff(@binding * anomaly * anomaly)
  g2 = anomaly * anomaly * c2
  g3 = anomaly * anomaly * anomaly * c3
  g1 = anomaly - @binding * g3
  ConicPoint {
    days: @distance * g1 + @outward * g2 + @gravity * g3,
    distance: @distance * (1.0 - @binding * g2) + @outward * g1 + @gravity * g2,
    g1,
    g2,
  }
}

// Solves Kepler's equation by Newton's method, and bisects where that would overshoot.
fn Conic.point_after(self, total_days: F64) -> ConicPoint {
  root = @binding.abs().sqrt()
  period = if @binding > 0.0 { tau * @gravity / (@binding * root) } else { F64.infinity() }
  days = if total_days > period { total_days.floor_mod(period) } else { total_days }

  // On a hyperbola, time grows exponentially with the anomaly. Starting low and at most doubling
  // keeps it from overflowing.
  var anomaly = min(days / @distance, 1.0 / root), low = 0.0, high = F64.infinity()
  for _ in 0..200 {
    point = @point_at(anomaly)
    if point.days < days { low = anomaly } else { high = anomaly }
    step = (days - point.days) / point.distance
    if min(step.abs(), high - low) <= 1e-12 * anomaly + 1e-18 { return point }
    guess = anomaly + min(step, anomaly)
    anomaly = if low < guess < high { guess } else { min((low + high) / 2.0, 2.0 * anomaly) }
  }

  panic("Kepler's equation didn't converge")
}

// Returns Stumpff's functions c2 and c3. Near 0 their closed forms cancel, so it sums the series.
fn stumpff(z: F64) -> (F64, F64) {
  if z.abs() < 1.0 {
    var c2 = 0.0, c3 = 0.0
    for term in reverse 0..series_terms {
      c2 = inverse_factorials[2 * term + 2] - z * c2
      c3 = inverse_factorials[2 * term + 3] - z * c3
    }

    return (c2, c3)
  }

  x = z.abs().sqrt()
  (cosine, sine) = if z > 0.0 { (x.cos(), x.sin()) } else { (x.cosh(), x.sinh()) }
  ((1.0 - cosine) / z, (x - sine) / (z * x))
}

const series_terms = 9

const inverse_factorials: List<F64> =
  List.filled_by(2 * series_terms + 2, n => 1.0 / F64(n + 1).gamma())
