# Notes

## Rules that must always hold
1. The gas tail always points away from the sun.
2. Grains released equal grains still tracked plus grains retired, counting those from before day 0.
3. No grain appears before its release, even if that was before day 0.
4. A night at my glare angle, or nearer the sun, is never recommended.
5. The longest tail comes first, and no night that's clear of the glare, and in sight from my site
   at its time if I have one, is passed over for a worse one. Nights that tie are listed earliest
   first.
6. Grains come faster near the sun, and sunlight pushes the small ones farther out.
7. A frame shows the view and the time that its name gives, and agrees with the printed list about
   the glare angle, the ranks and the tails' lengths.
8. Dust within my glare angle never lengthens a tail.
9. A run that's refused prints no list, and makes or changes no file. No run deletes a file.
10. A night is never recommended unless, at its listed time, it's dark at my site and the head is
    high enough.
11. Dust on or below my horizon never lengthens a tail.
12. A night's dome frame agrees with the list about the time, the lengths, the rank and where the
    head is.
13. With `--at`, every row of the list and every dome frame is for the time that I gave.
14. Without `--at`, the list and the frames are as they were before that option, byte for byte,
    except where rules 4, 5 and 15 called for a change.
15. Dust never jolts a view, or more than doubles the width from above.
16. A view's zoom and aim may change only if Lantern's and NEOWISE's best nights still show their
    tails as fully.

## Other rules that a user would notice
- The sun is ours, and a day is 24 hours on any planet.
- A night is one instant, seen from the planet's center. There's no moon or weather, and no horizon
  without a site.
- Altitudes and tails are compared to a billionth of a degree. So a sun that's exactly `dark_deg`
  down counts as dark, and two minutes or two nights that mirror each other tie.
- A night that can't be seen at `--at` is out of sight, however many minutes it has at other times.
- A head that's straight overhead has azimuth 0. When the sun is straight over a pole it's equally
  high all day, and which way the sky faces at 12:00 is arbitrary.
- The glare angle is measured from the sun's center to the comet's head, or to a grain. Either
  is at that angle if it's within half a billionth of a degree of it.
- Dust that's clear of the glare counts even if the glare lies between it and the head.
- The longer of its two tails ranks a night.
- Each doubling of the radius gets as many grains as any other. Small grains leave faster, in any
  direction, and all leave faster near the sun.
- An outburst's day is rounded up to a whole second, which must still be before the last night.
- `lifetime_days` is rounded up to a whole second too, so the dust starts on a whole second.
- Only age retires a grain. Grains don't hit the sun or the planet, and the planet doesn't pull
  them.
- The gas tail isn't made of grains, and outbursts don't change it. It's twice `gas_tail_au` long at
  the sun, and shrinks with distance.
- A tail's length is the angle from the head to its end, and not the length of its curve.
- The view from above zooms to keep the sun, the planet, the head and the gas tail in the picture.
  Dust has no say in that, and may run off it.
- The view from the planet has north up and one field of view for the whole show, which suits the
  best night: 1.5 times its gas tail or 1.7 times its dust tail, whichever is more, from 1° to 160°.
  It looks a little way down the gas tail, and doesn't follow the dust.
- Frames are numbered from 0000, which is day 0. Past 9999 they get more digits, so their names no
  longer sort in order.
- A link that's named like a frame counts as one, wherever it leads. A folder with such a name
  doesn't.
- Captions are in capitals, and a character that the font lacks is shown as a question mark.
- A name that would crowd out the night or the verdict is cut short, and ends in three dots. In a
  frame less than 340 pixels wide, captions may still overlap.
- The dome shows no sun, twilight or glare ring, even if the sun is up at its time. N, E, S and W
  are just inside the circle. Its lengths are the two tails', without the angle from the sun.
- The comet has three times the light on the dome, and the stars have the same.
- A site's tilt doesn't turn the sky frame, whose north is still that of the view from above.
- A dome's title that's too long for its corner has the night on a second line, and there a name of
  more than 26 characters is cut short.
- A scene with an unknown field is refused.
- `--at` with no site is refused after any mistake in the scene itself, and before the folder is
  looked at.
