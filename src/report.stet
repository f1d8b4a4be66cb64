// What the command prints.
import unicode
import ./calendar { clock_time }
import ./geometry { Degrees }
import ./ranking { is_in_glare, is_out_of_sight, may_be_listed }
import ./survey { Night, Sight, Survey }

pub fn report(survey: Survey, best: [Night], glare: Degrees) -> Text {
  proved require every night in best { may_be_listed(night.sight, glare) }

  ranking = if best.is_empty() { "No night can be recommended.\n" } else { night_table(best) }
  """
    {ranking}
    {losses(survey.nights, glare)}
    Grains: {survey.released} released = {survey.tracked} still tracked + {survey.retired} retired
    """
}

fn losses(nights: [Night], glare: Degrees) -> Text {
  lost = nights.count(night => is_in_glare(night.sight, glare))
  to_glare = "Nights lost within {glare}° of the sun: {lost} of {nights.size}"
  if not are_from_site(nights) { return to_glare }
  hidden =
    nights.count(night => is_out_of_sight(night.sight) and not is_in_glare(night.sight, glare))
  "{to_glare}\nOther nights out of sight: {hidden} of {nights.size}"
}

fn are_from_site(nights: [Night]) -> Bool { nights.any(night => night.sight.viewing is not none) }

fn night_table(best: [Night]) -> Text {
  var rows: List<List<Text>> = [["Rank", "Night", "Dust tail", "Gas tail", "From sun"]]
  if are_from_site(best) { rows[0] += ["Time", "Altitude", "Azimuth", "Minutes"] }
  for index, night in best {
    rows.push(["{index + 1}", "{night.number}"] + cells(night.sight))
  }

  unicode.format_table(rows, [:right; 9])
}

fn cells(sight: Sight) -> List<Text> {
  angles = [sight.dust_tail, sight.gas_tail, sight.to_sun].map(angle => "{angle.to_fixed(2)}°")
  viewing = sight.viewing else return angles
  angles + [
    clock_time(viewing.time),
    "{viewing.altitude.to_fixed(2)}°",
    "{viewing.azimuth}°",
    "{viewing.minutes}",
  ]
}
