import ./ranking { best_nights }
import ./samples { light_lantern }
import ./stars { invent_stars }
import ./survey { Survey }

// For a test that only needs to draw. It recommends no night.
pub fn plain_outlook(glare: Degrees, seed: Int = 1) -> Outlook {
  Outlook { best: [], glare, stars: invent_stars(seed) }
}

test "a frame gives a recommended night's rank" {
  best = best_nights(Survey.of(light_lantern(), 15.0).nights, 15.0, 2)
  outlook = Outlook { best, glare: 15.0, stars: [] }
  second = best[1]
  expect outlook.verdict(second.number * 86_400, second.sight) == "best nights: no. 2"
  expect outlook.verdict(86_400, second.sight) == ""
}
