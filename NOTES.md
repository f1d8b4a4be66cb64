# Notes

## Rules that must always hold
1. The gas tail always points away from the sun.
2. Grains released equal grains still tracked plus grains retired, counting those from before day 0.
3. No grain appears before its release, even if that was before day 0.
4. Grains come faster near the sun, and sunlight pushes the small ones farther out.
5. A night is never recommended if the comet is at the glare angle, or nearer the sun. From a site,
   it also has to be dark at the night's listed time, with the head high enough.
6. The longest tail comes first, and no night that rule 5 allows is passed over for a worse one.
   Nights that tie are listed earliest first.
7. Dust never lengthens a tail if it's within the glare angle, or on or below the site's horizon.
8. The frames and the list agree. A frame shows the view and the moment that its name gives, with
   the list's glare angle, ranks and tail lengths. A night's dome also has the list's time and its
   place for the head. With `--at`, every row and every dome is for that time.
9. Dust never jolts a view, or more than doubles the width from above.
10. A run that's refused prints no list, and makes or changes no file. No run deletes a file.

## Other rules that a user would notice
- The sun is ours, and a day is 24 hours on any planet. There's no moon or weather, and no horizon
  without a site.
- Two minutes or two nights that mirror each other tie, whatever the arithmetic's own errors.
- A head that's straight overhead has azimuth 0. When the sun is straight over a pole it's equally
  high all day, and which way the sky faces at 12:00 is arbitrary.
- The glare angle is measured from the sun's center to the comet's head, or to a grain, which has
  the same margin at that angle as the head does.
- Dust that's clear of the glare counts even if the glare lies between it and the head.
- Each doubling of the radius gets as many grains as any other. Small grains leave faster, in any
  direction, and all leave faster near the sun.
- An outburst's day is rounded up to a whole second, which must still be before the last night.
- `lifetime_days` is rounded up to a whole second too, so the dust starts on a whole second.
- Only age retires a grain. Grains don't hit the sun or the planet, and the planet doesn't pull
  them.
- The gas tail isn't made of grains, and outbursts don't change it. It's twice `gas_tail_au` long at
  the sun, and shrinks with distance.
- A tail's length is the angle from the head to its end, and not the length of its curve.
- The view from above zooms to keep the sun, the planet, the head and the gas tail in the picture.
- The view from the planet has north up and one field of view for the whole show, which suits the
  best night: 1.5 times its gas tail or 1.7 times its dust tail, whichever is more, from 1° to 160°.
  It looks a little way down the gas tail.
- Frames are numbered from 0000, which is day 0. Past 9999 they get more digits, so their names no
  longer sort in order.
- A link that's named like a frame counts as one, wherever it leads. A folder with such a name
  doesn't.
- Captions are in capitals, and a character that the font lacks is shown as a question mark.
- A name that would crowd out the night or the verdict is cut short, and ends in three dots. In a
  frame less than 340 pixels wide, captions may still overlap.
- The dome shows no sun, twilight or glare ring, even if the sun is up at its time. N, E, S and W
  are just inside the circle. Its lengths are the two tails', without the angle from the sun.
- The comet has three times the light on the dome, and the stars have the same.
- A site's tilt doesn't turn the sky frame, whose north is still that of the view from above.
- A dome's title that's too long for its corner has the night on a second line, and there a name of
  more than 26 characters is cut short.
- `--at` with no site is refused after any mistake in the scene itself, and before the folder is
  looked at.
