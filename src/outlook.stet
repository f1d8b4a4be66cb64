// What the two views from the planet share. The sky view and the dome show the same stars, and say
// the same things about the comet.
import ./calendar { Second, seconds_per_day }
import ./geometry { Degrees, rounding_error }
import ./ranking { is_in_glare, is_in_sight, is_out_of_sight }
import ./stars { Star }
import ./survey { Night, Sight }

// It's the same in every frame. `best` has the nights in the printed list.
pub data Outlook { best: List<Night>, glare: Degrees, stars: List<Star> }

pub fn Outlook.verdict(self, time: Second, sight: Sight) -> Text {
  // A frame never recommends a comet that it shows within the glare angle.
  claim if sight.to_sun <= @glare + rounding_error { result == "lost in the glare" }

  // Nor does it recommend one that's out of sight.
  claim if not is_in_glare(sight, @glare) and not is_in_sight(sight) { result == "out of sight" }

  if is_in_glare(sight, @glare) { return "lost in the glare" }
  if is_out_of_sight(sight) { return "out of sight" }
  place = @best.find_where(night => night.number * seconds_per_day == time) else return ""
  "best nights: no. {place + 1}"
}

pub fn tail_lengths(sight: Sight) -> Text {
  "dust {sight.dust_tail.to_fixed(1)}°  gas {sight.gas_tail.to_fixed(1)}°"
}
