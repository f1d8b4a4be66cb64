// What the command prints.
import unicode
import ./geometry { Degrees }
import ./ranking { is_in_glare }
import ./survey { Night, Survey }

pub fn report(survey: Survey, best: [Night], glare: Degrees) -> Text {
  proved require every night in best { night.sight.to_sun > glare }

  lost = survey.nights.count(night => is_in_glare(night.sight, glare))
  ranking = if best.is_empty() { "No night can be recommended.\n" } else { night_table(best) }
  """
    {ranking}
    Nights lost within {glare}° of the sun: {lost} of {survey.nights.size}
    Grains: {survey.released} released = {survey.tracked} still tracked + {survey.retired} retired
    """
}

fn night_table(best: [Night]) -> Text {
  var rows: List<List<Text>> = [["Rank", "Night", "Dust tail", "Gas tail", "From sun"]]
  for index, night in best {
    angles = [night.sight.dust_tail, night.sight.gas_tail, night.sight.to_sun]
    rows.push(["{index + 1}", "{night.number}"] + angles.map(angle => "{angle.to_fixed(2)}°"))
  }

  unicode.format_table(rows, [:right; 5])
}
