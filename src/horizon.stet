// Where things stand in the sky, for someone on the planet.
import ./geometry { Vector, to_billionths }

// In whole degrees. North is 0, and east is 90.
pub type Azimuth = Int where 0 <= it < 360

// `up` and `north` are unit vectors at right angles.
pub data Horizon { eye: Vector, up: Vector, north: Vector }

pub fn Horizon.east(self) -> Vector { @north.cross(@up) }

// Returns the degrees above the horizon. A point that's at the eye counts as on it.
pub fn Horizon.altitude(self, point: Vector) -> F64 {
  offset = point - @eye
  to_billionths(offset.dot(@up).atan2(offset.cross(@up).length()).to_degrees())
}

pub fn Horizon.is_risen(self, point: Vector) -> Bool { @altitude(point) > 0.0 }

pub fn Horizon.azimuth(self, point: Vector) -> Azimuth {
  if @altitude(point) == 90.0 { return 0 }
  offset = point - @eye
  degrees = offset.dot(@east()).atan2(offset.dot(@north)).to_degrees()
  whole = degrees.round().to_int() else panic("an angle is a small number")
  whole.floor_mod(360)
}
