# Notes

## Open questions
- The spec doesn't say which tail's length ranks a night. It's whichever looks longer that night,
  and both are printed.
- The spec doesn't say where a dust tail ends. It ends where the dust beyond is too faint to see,
  so that a stray grain doesn't lengthen it and more dust never shortens it.

## Rules that must always hold
1. The gas tail always points away from the sun.
2. Grains released equal grains still tracked plus grains retired.
3. No grain appears before its release.
4. A night is never recommended when the comet lies within my glare angle of the sun.
5. The longest tail comes first, and no night clear of the glare is passed over for a worse one.
6. Grains come faster near the sun, and sunlight pushes the small ones farther out.
7. A frame shows the view and the time that its name gives, and agrees with the printed list about
   the glare angle, the ranks and the tails' lengths.

## Other rules that a user would notice
- The sun is ours, and a day is 24 hours on any planet.
- A night is one instant, seen from the planet's center. There's no horizon, moon or weather.
- The glare angle is measured from the sun's center to the comet's head.
- Nights whose tails tie are listed earliest first.
- There's no dust on day 0, so a show should start some weeks before perihelion.
- Each doubling of the radius gets as many grains as any other. Small grains leave faster, in any
  direction, and all leave faster near the sun.
- An outburst's day is rounded up to a whole second, which must still be before the last night.
- Only age retires a grain. Grains don't hit the sun or the planet, and the planet doesn't pull them.
- The gas tail isn't made of grains, and outbursts don't change it. It's twice `gas_tail_au` long at
  the sun, and shrinks with distance.
- No grain supplies more than an eighth of the light that a dust tail's end needs to be seen, so
  fewer than eight grains make no tail.
- A tail's length is the angle from the head to its end, and not the length of its curve.
- The view from above zooms to keep the sun, the planet and the comet in the picture. The view from
  the planet has north up and one field of view for the whole show, which suits the best night.
- Frames are numbered from 0000, which is day 0. A run replaces frames with the same names, and
  removes none that an earlier, longer run left.
- Captions are in capitals, and a character that the font lacks is shown as a question mark.
- A name that would crowd out the night or the verdict is cut short, and ends in three dots. In a
  frame less than 340 pixels wide, captions may still overlap.
- A scene with an unknown field is refused.
