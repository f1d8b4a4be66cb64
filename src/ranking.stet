// Picks the nights to recommend.
import ./geometry { Degrees }
import ./glare { is_within_glare, lies_in_glare }
import ./survey { Night, Sight }

pub type Count = Int where it >= 1

pub fn is_in_glare(sight: Sight, glare: Degrees) -> Bool { is_within_glare(sight.to_sun, glare) }

// At the night's time it isn't dark, or the head is too low. Without a site, that never happens.
pub fn is_out_of_sight(sight: Sight) -> Bool { sight.viewing?.is_in_sight == false }

// Returns at most `count` nights, the best first. Nights that tie keep their order.
pub fn best_nights(nights: [Night], glare: Degrees, count: Count) -> List<Night> {
  // A night is never recommended when the comet lies within the glare angle of the sun.
  claim every night in result {
    not lies_in_glare(night.sight.to_sun, glare) and nights.has(night)
  }

  // Nor is a night that's out of sight from the site.
  claim every night in result { is_in_sight(night.sight) }

  // Nothing else cuts the list short.
  claim result.size == min(count, nights.count(night => may_be_listed(night.sight, glare)))

  // The longest tail comes first.
  claim every place in 1..result.size { is_as_long(result[place - 1].sight, result[place].sight) }

  // No night that's clear of the glare and in sight is passed over for a worse one.
  claim every night in nights {
    if may_be_listed(night.sight, glare) and not result.has(night) {
      every chosen in result { is_as_long(chosen.sight, night.sight) }
    }
  }

  // If the nights come in date order, none is listed twice, and a tie goes to the earlier one.
  claim if is_in_date_order(nights) {
    every lower in 0..result.size {
      every higher in 0..lower {
        if is_as_long(result[lower].sight, result[higher].sight) {
          result[higher].number < result[lower].number
        }
      }
    }
  }

  var clear =
    nights.filter(night => not is_in_glare(night.sight, glare) and not is_out_of_sight(night.sight))

  // The sort is stable, so this is why ties stay in date order.
  prove if is_in_date_order(nights) { is_in_date_order(clear) }
  clear.sort_by(night => -night.sight.longer_tail())
  prove every night in nights {
    if may_be_listed(night.sight, glare) { clear.has(night) }
  }

  prove every lower in 0..clear.size {
    every higher in 0..lower { is_as_long(clear[higher].sight, clear[lower].sight) }
  }

  clear.first_items(count)
}

pub spec fn may_be_listed(sight: Sight, glare: Degrees) -> Bool {
  not lies_in_glare(sight.to_sun, glare) and is_in_sight(sight)
}

pub spec fn is_in_sight(sight: Sight) -> Bool {
  if sight.viewing is some(viewing) { viewing.is_in_sight }
}

// One of the first sight's tails is at least as long as both of the second's.
pub spec fn is_as_long(a: Sight, b: Sight) -> Bool {
  (a.dust_tail >= b.dust_tail and a.dust_tail >= b.gas_tail)
    or (a.gas_tail >= b.dust_tail and a.gas_tail >= b.gas_tail)
}

pub spec fn is_in_date_order(nights: [Night]) -> Bool {
  every later in 0..nights.size {
    every earlier in 0..later { nights[earlier].number < nights[later].number }
  }
}
