// Space, with the sun at the origin. Lengths are in astronomical units (AU), and north is +z.
import vectors

pub type Vector = vectors.Vec3<F64>

pub fn xyz(x: F64, y: F64, z: F64) -> Vector { vectors.vec3(x, y, z) }

pub const sun = xyz(0.0, 0.0, 0.0)

// An angle in the sky.
pub type Degrees = F64 where 0.0 <= it <= 180.0, "must be 0 to 180"

// Altitudes and tails are rounded this finely, so that the arithmetic's own errors don't settle a
// tie. Ties are common: at the equator the sun is exactly on the horizon at 18:00 every day, and a
// symmetric show has its nights in pairs.
pub fn to_billionths(degrees: F64) -> F64 { (degrees * 1e9).round() / 1e9 }

// Returns how far apart two points look from `eye`. It's 0 if either is at the eye.
pub fn degrees_apart(eye: Vector, a: Vector, b: Vector) -> Degrees {
  if a == eye or b == eye { return 0.0 }
  (a - eye).cross(b - eye).length().atan2((a - eye).dot(b - eye)).to_degrees()
}

expect degrees_apart(xyz(1.0, 0.0, 0.0), sun, xyz(0.0, 0.0, 1.0)).is_near(45.0, 1e-12)
expect degrees_apart(xyz(1.0, 0.0, 0.0), sun, xyz(2.0, 0.0, 0.0)) == 180.0
expect degrees_apart(xyz(1.0, 1.0, 1.0), sun, xyz(1.0, 1.0, 1.0)) == 0.0
