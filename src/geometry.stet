// Space, with the sun at the origin. Lengths are in astronomical units (AU), and north is +z.
import vectors

pub type Vector = vectors.Vec3<F64>

pub fn xyz(x: F64, y: F64, z: F64) -> Vector { vectors.vec3(x, y, z) }

pub const sun = xyz(0.0, 0.0, 0.0)
