# Reviews

## 2027-01-08, at a9c88f3
Two small bugs, both at an exact edge. Nothing was found wrong with `--at`.

### Bugs
**1. A night that's exactly at the glare angle can be recommended.** Run this with no options:

    { "nights": 30,
      "comet": { "perihelion_au": 1, "eccentricity": 0, "perihelion_argument_deg": 210 },
      "planet": { "perihelion_au": 1, "eccentricity": 0 },
      "dust": { "smallest_microns": 1, "largest_microns": 1, "lifetime_days": 0 } }

- Right: the comet is 150° behind the planet on the same circle, so it's exactly 15° from the sun on
  every night. README.md says that a night "this near the sun, or nearer, is never recommended". So
  no night should be listed, and 30 of 30 lost.
- Seen: it lists ten nights, each 15.00° from the sun, and says "Nights lost within 15° of the sun:
  8 of 30". With -150 for 210, which is the same orbit, it loses 29 and recommends night 25. With
  150, the mirror image, it loses all 30.

**2. Nights whose tails tie aren't listed earliest first.** Run this with no options:

    { "nights": 40,
      "comet": { "perihelion_au": 0.5, "eccentricity": 1, "inclination_deg": 40,
                 "ascending_node_deg": 30, "perihelion_day": 20 },
      "planet": { "perihelion_au": 1, "eccentricity": 0, "perihelion_argument_deg": 30,
                  "perihelion_day": 20 },
      "dust": { "smallest_microns": 100, "largest_microns": 1000 } }

- Right: the scene is symmetric about day 20, so nights 15 and 25 have the same gas tail, 47.79°,
  and so does each such pair. NOTES.md says that ties are listed earliest first, which gives 15, 25,
  14, 26, 13, 27, 12, 28, 11, 29. It does print that when both 30s are 0, which only turns the scene.
- Seen: 25, 15, 26, 14, 13, 27, 12, 28, 29, 11. With `--top 1` it recommends night 25.

### For the owner to decide
- **Should a night be dropped when the comet can be seen, but not at `--at`?** This is the open
  question in NOTES.md. At 21:30, NEOWISE loses 22 such nights, and the list counts them together
  with the 48 when it can't be seen at all. Nothing says that another time would do.
- **Should the dome show a night sky before it's dark?** NEOWISE's night 91 at `--at 14:00` has
  stars and a bright comet, with only "out of sight" in the corner, outside the projected circle.
- **Should a run that stops partway leave two shows mixed?** After a whole NEOWISE run, a second
  with `--at 22:30` was interrupted, and left 255 new frames and 78 old ones. Nothing in the folder
  shows that. It was run with `grains_per_day` at 100.
- **Should a link with a frame's name be refused at the start?** README.md says that a run replaces
  the files with its frames' names, and NOTES.md that a link counts as a frame. But if
  `sky-0001.ppm` is a link, the run prints its list, saves the frames before that one, and exits
  with 1 and "access is denied". The link's target is unharmed.
- **Do thousands of outbursts need to be fast?** A sparse show of 100,000 nights takes 6 s with
  none, 47 s with 2,000 of 100 grains each, and 3 min 26 s with 10,000, though it never tracks many
  grains. It isn't counted as a bug, since a presenter is unlikely to write that scene.

### What was tried, and was right
- 1,600 random scenes, half of them at the ends of the ranges, with and without a site and `--at`.
  None panicked. Their 3,358 rows matched a separate model in which nights are listed, the gas tail,
  the angle from the sun, the time, the altitude, the azimuth and the minutes.
- 16 dust tails from three latitudes at set times, against stepped orbits, agreed to 0.1°. Their
  domes had the head at the listed altitude and azimuth.
- 80 shows of up to 20,000 nights with an early outburst and a close pass by the sun, scenes with
  10 to 17 million grains tracked, and frames of 4096 by 4096 and of 1 by 1.
- Wrong and extreme options. Scenes that were cut short, doubled, piped or linked, or had repeated
  fields, odd names, or outbursts out of order or at one moment.
- Folders that were linked, nested or oddly named, or held old frames or hard links.

## 2027-01-08, at 37b0b3e
This one looked mostly at the frames. It found three small bugs: two in how the view from above
zooms, and one in the memory that README.md gives. It found no wrong list or caption. The program
hasn't changed since the review above, so those two bugs are still open.

### Bugs
**1. After a close pass by the sun, the view from above jumps out for one frame.** This comet passes
as near as Ikeya-Seki did. Run it with only `--out`:

    { "nights": 30,
      "comet": { "perihelion_au": 0.0078, "eccentricity": 1, "perihelion_day": 5 },
      "planet": { "perihelion_au": 1, "eccentricity": 0, "perihelion_argument_deg": 90 },
      "dust": { "smallest_microns": 0.6, "largest_microns": 30, "grains_per_day": 200 } }

- Right: night 25 should be about 3 AU across, like its neighbors. NOTES.md says that the view zooms
  to keep the sun, the planet and the comet in the picture, and none of them jumps that night.
- Seen: `above-0023.ppm` to `above-0027.ppm` are 2.5, 3.0, **10.4**, 3.2 and 2.8 AU across. So the
  animation shrinks to less than a third and snaps back. The sky view swings aside and back on the
  same frame. With `perihelion_day` at 5.5, the zoom only reaches 3.8 AU.

**2. With long-lived dust, the view from above is too wide to show the tails.** Run
examples/lantern.json with `--out`, and with `"lifetime_days": 100000` in its `dust`. That's in
range, and is the nearest that a presenter can get to dust that doesn't fade.

- Right: the comet and its tails can be seen, by the same line of NOTES.md. On night 71 the sun, the
  planet and the head are where they are with the default lifetime, when the picture is 2.4 AU across.
- Seen: it's 58 AU across on night 71, and within 1 AU of that on nights 0, 30, 60, 90 and 120. On
  night 71 the comet is lost in the sun's glow, neither tail shows, and the rest of the picture is
  empty but for the orbit. A lifetime of 10,000 gives 14.4 AU, and 365 gives 2.4.

**3. The largest frames need more memory than README.md says.** Take examples/neowise.json, set
`nights` to 1, and take 91 from each `perihelion_day`, so that it opens on its best night. Run it
with `--out FOLDER --width 8192 --height 8192 --hours 48`, which saves only frame 0000.

- Right: README.md says that "frames of 8192 by 8192 need 6 GB".
- Seen: a peak of 7.8 GB resident, which is nearly all of an 8 GB machine. Lantern's frame 0000
  takes 6.6 GB.

### For the owner to decide
- **Are the largest frames fast enough?** On four cores, bug 3's three pictures take 4 s at 2048
  pixels, 21 s at 4096 and 3 min 39 s at 8192. At that rate all of NEOWISE would take nearly 7 hours.
  README.md gives no time for that size, and nothing shows progress.
- **Should a name keep its accents?** NOTES.md says that a character that the font lacks is shown as
  a question mark. "Comète Čurjumov–Müller & Co" is titled `COM?TE ?URJUMOV?M?LLER ? CO`, with no
  warning, so a presenter may learn of it only after the whole show is drawn.
- **Should a recommended night always get a frame?** Lantern with `--hours 48 --top 1` recommends
  night 71, but no frame shows that night or has a rank, and nothing says so.
- **Should an `--out` that can't work be refused at the start?** If it names a file, or holds a
  folder named `sky-0001.ppm`, the run works out and prints its list before it exits with 1. In the
  second case it also saves the frames before that one. Rule 9 covers this only if it's a refusal.
- **Is dust all around the planet a tail?** In bug 1's scene the planet passes through the dust, and
  the best night is 12, with a dust tail of 174.67°. That follows README.md's rule, but on nights 24
  to 26, at about 150°, the sky frames show a band of dust on both sides of the head.

### What was tried, and was right
- 300 random shows with frames, a third at the ends of the ranges, at six values of `--hours` and
  four sizes. None panicked. The captions of their 3,871 pictures were read back, and had the right
  night, time and count of grains. Those of listed nights had the list's rank and lengths. In the 200
  ordinary shows, the angle from the sun and the glare verdict matched a separate model.
- The pictures of Hyakutake, Halley in 1910, Ikeya-Seki, Hale-Bopp, McNaught and Holmes, by eye, with
  the planet passing through Halley's gas tail.
- Long names stayed clear of the dome's circle at eight sizes from 540 to 2160 pixels.
- In 400 more scenes, the best night's gas tail ran off the sky frame only twice, both times at over
  130°. A night's frames were the same bytes with `--hours` 6 and 24, and on one core and four.
- Exactly 20,000,000 grains ran, in 3.2 GB with frames, and one more was refused.
- Two runs into one folder at once, a save that failed at a limit on file size, which left the old
  frames whole, and a list that couldn't be printed.
- A folder that held the scene, a pipe, broken links or names that aren't UTF-8. A scene with a byte
  order mark, nulls or the largest seeds, and options in any order and spelling.
