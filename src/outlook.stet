// What the two views from the planet share. The sky view and the dome show the same stars, and say
// the same things about the comet.
import ./calendar { Second, seconds_per_day }
import ./geometry { Degrees }
import ./glare { lies_in_glare }
import ./ranking { is_in_glare, is_out_of_sight }
import ./site { Viewing }
import ./stars { Star }
import ./survey { Night, Sight }

// It's the same in every frame. `best` has the nights in the printed list.
pub data Outlook { best: List<Night>, glare: Degrees, stars: List<Star> }

pub fn Outlook.verdict(self, time: Second, sight: Sight) -> Text {
  claim is_fair_verdict(result, sight.to_sun, @glare, sight.viewing)

  if is_in_glare(sight, @glare) { return "lost in the glare" }
  if is_out_of_sight(sight) { return "out of sight" }
  place = @best.find_where(night => night.number * seconds_per_day == time) else return ""
  "best nights: no. {place + 1}"
}

// A frame never recommends a comet that it shows within the glare angle, or one that's out of
// sight.
pub spec fn is_fair_verdict(text: Str, from_sun: F64, glare: F64, viewing: Viewing?) -> Bool {
  if lies_in_glare(from_sun, glare) {
    text == "lost in the glare"
  } else if viewing?.is_in_sight == false {
    text == "out of sight"
  }
}

pub fn tail_lengths(sight: Sight) -> Text {
  "dust {sight.dust_tail.to_fixed(1)}°  gas {sight.gas_tail.to_fixed(1)}°"
}
