# Reviews

## 2027-01-08, at a9c88f3
Two small bugs, both at an exact edge. Nothing was found wrong with `--at`.

### Bugs
**1. A night that's exactly at the glare angle can be recommended.** Run this with no options:

    { "nights": 30,
      "comet": { "perihelion_au": 1, "eccentricity": 0, "perihelion_argument_deg": 210 },
      "planet": { "perihelion_au": 1, "eccentricity": 0 },
      "dust": { "smallest_microns": 1, "largest_microns": 1, "lifetime_days": 0 } }

- Right: the comet is 150° behind the planet on the same circle, so it's exactly 15° from the sun on
  every night. README.md says that a night "this near the sun, or nearer, is never recommended". So
  no night should be listed, and 30 of 30 lost.
- Seen: it lists ten nights, each 15.00° from the sun, and says "Nights lost within 15° of the sun:
  8 of 30". With -150 for 210, which is the same orbit, it loses 29 and recommends night 25. With
  150, the mirror image, it loses all 30.

**2. Nights whose tails tie aren't listed earliest first.** Run this with no options:

    { "nights": 40,
      "comet": { "perihelion_au": 0.5, "eccentricity": 1, "inclination_deg": 40,
                 "ascending_node_deg": 30, "perihelion_day": 20 },
      "planet": { "perihelion_au": 1, "eccentricity": 0, "perihelion_argument_deg": 30,
                  "perihelion_day": 20 },
      "dust": { "smallest_microns": 100, "largest_microns": 1000 } }

- Right: the scene is symmetric about day 20, so nights 15 and 25 have the same gas tail, 47.79°,
  and so does each such pair. NOTES.md says that ties are listed earliest first, which gives 15, 25,
  14, 26, 13, 27, 12, 28, 11, 29. It does print that when both 30s are 0, which only turns the scene.
- Seen: 25, 15, 26, 14, 13, 27, 12, 28, 29, 11. With `--top 1` it recommends night 25.

### For the owner to decide
- **Should a night be dropped when the comet can be seen, but not at `--at`?** This is the open
  question in NOTES.md. At 21:30, NEOWISE loses 22 such nights, and the list counts them together
  with the 48 when it can't be seen at all. Nothing says that another time would do.
- **Should the dome show a night sky before it's dark?** NEOWISE's night 91 at `--at 14:00` has
  stars and a bright comet, with only "out of sight" in the corner, outside the projected circle.
- **Should a run that stops partway leave two shows mixed?** After a whole NEOWISE run, a second
  with `--at 22:30` was interrupted, and left 255 new frames and 78 old ones. Nothing in the folder
  shows that. It was run with `grains_per_day` at 100.
- **Should a link with a frame's name be refused at the start?** README.md says that a run replaces
  the files with its frames' names, and NOTES.md that a link counts as a frame. But if
  `sky-0001.ppm` is a link, the run prints its list, saves the frames before that one, and exits
  with 1 and "access is denied". The link's target is unharmed.
- **Do thousands of outbursts need to be fast?** A sparse show of 100,000 nights takes 6 s with
  none, 47 s with 2,000 of 100 grains each, and 3 min 26 s with 10,000, though it never tracks many
  grains. It isn't counted as a bug, since a presenter is unlikely to write that scene.

### What was tried, and was right
- 1,600 random scenes, half of them at the ends of the ranges, with and without a site and `--at`.
  None panicked. Their 3,358 rows matched a separate model in which nights are listed, the gas tail,
  the angle from the sun, the time, the altitude, the azimuth and the minutes.
- 16 dust tails from three latitudes at set times, against stepped orbits, agreed to 0.1°. Their
  domes had the head at the listed altitude and azimuth.
- 80 shows of up to 20,000 nights with an early outburst and a close pass by the sun, scenes with
  10 to 17 million grains tracked, and frames of 4096 by 4096 and of 1 by 1.
- Wrong and extreme options. Scenes that were cut short, doubled, piped or linked, or had repeated
  fields, odd names, or outbursts out of order or at one moment.
- Folders that were linked, nested or oddly named, or held old frames or hard links.
