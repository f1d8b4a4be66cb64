// The gas tail. The solar wind is so much faster than the comet that it blows the gas straight out.
import ./geometry { Vector }

pub type Length = F64 where 0.001 <= it <= 10.0, "must be 0.001 to 10"
pub type Fraction = F64 where 0.0 <= it <= 1.0

// A tail has no direction of its own to get wrong. It continues the line from the sun to the head,
// for `reach` times that line's length.
pub type GasTail { pub readonly head: Vector, pub readonly reach: F64 }
  claim 0.0 < @reach <= 1e6

// `length_at_1_au` is in AU. The tail grows to twice that at the sun, and far out it shrinks as the
// sunlight does.
pub fn GasTail.new(head: Vector, length_at_1_au: Length) -> GasTail {
  require 0.001 <= head.length() <= 1e9  // Every Orbit stays well inside this range.

  claim identical(result.head, head)

  distance = head.length()
  length = 2.0 * length_at_1_au / (1.0 + distance * distance)
  GasTail { head, reach: length / distance }
}

pub fn GasTail.length(self) -> F64 { @head.length() * @reach }

pub fn GasTail.tip(self) -> Vector { @point(1.0) }

// Returns the point that's this far along the tail, from 0 at the head to 1 at the tip.
pub fn GasTail.point(self, along: Fraction) -> Vector {
  // It's on the line through the sun and the head.
  claim identical(result, @head * (1.0 + @reach * along))

  // It's never on the sunward side of the head, along any axis.
  claim is_outward(@head.x, result.x)
  claim is_outward(@head.y, result.y)
  claim is_outward(@head.z, result.z)

  @head * (1.0 + @reach * along)
}

pub spec fn is_outward(from: F64, to: F64) -> Bool {
  (if 0.0 <= from <= 1e9 { to >= from }) and (if -1e9 <= from <= 0.0 { to <= from })
}
