// The edge of the glare, for the comet's head and for a grain.
//
// What's exactly at the glare angle from the sun is within the glare. But the arithmetic's own
// errors can put it just outside, so the two angles are compared to a billionth of a degree: they
// count as the same if they differ by no more than half of one. Rounding each angle instead could
// still part them, since the user may give the glare angle to more places than that.
import ./geometry { Degrees }

// Every claim about the glare says where its edge is by this. It shares nothing with the code
// below, so that one slip can't change both.
pub spec fn lies_in_glare(from_sun: F64, glare: F64) -> Bool { from_sun <= glare + 0.5e-9 }

const billionth = 1e-9

pub fn is_within_glare(from_sun: Degrees, glare: Degrees) -> Bool {
  claim result == lies_in_glare(from_sun, glare)

  // The margin never clears what's within the user's angle, or loses what's a billionth outside it.
  claim if from_sun <= glare { result }
  claim if from_sun >= glare + 1e-9 { not result }

  from_sun <= glare + billionth / 2.0
}
