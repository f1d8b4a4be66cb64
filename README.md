# A Comet Grows Its Tails

This is a command for planetarium presenters. You describe a comet, real or invented, and the planet
that you watch it from. It follows the comet's dust grain by grain, lists the nights when the tails
look longest, and saves frames for an animation of the curved dust tail and the straight gas tail.

## Your first show
Build the program, and run it on the example of an invented comet called Lantern.

    stet build
    tmp/main examples/lantern.json --glare 15 --top 3 --out tmp/frames

It prints the three best nights on which the comet is more than 15° from the sun.

    Rank  Night  Dust tail  Gas tail  From sun
       1     71     53.43°    31.46°    34.41°
       2     72     53.39°    30.00°    36.12°
       3     70     53.36°    32.98°    32.63°

    Nights lost within 15° of the sun: 7 of 120
    Grains: 613495 released = 206661 still tracked + 406834 retired

The tails' lengths are angles in the planet's sky, and the longer of the two ranks a night.

It also saves two PPM frames for each night, which take about 380 MB in all. `above-0071.ppm` looks
down on the orbits on night 71, and `sky-0071.ppm` is the view from the planet, with a ring at the
glare angle. Both views follow the head and the gas tail. Dust doesn't move them, and may run off
the picture. Leave out `--out` if you only want the list.

## The scene
A scene is a JSON file, such as [examples/lantern.json](examples/lantern.json). The show starts on
day 0, and night N is N days later. The comet has been shedding dust since `lifetime_days` before
day 0, and those grains count like any others. A field with no default is required, and a scene with
an unknown field is refused.

| Field | Default | Range | Meaning |
|-|-|-|-|
| `name` | Comet | | The frames' title |
| `nights` | | 1 to 100,000 | The length of the show |
| `comet`, `planet` | | | An orbit each |
| `dust` | | | The dust's sizes and flow |
| `outbursts` | none | | A list of outbursts |
| `gas_tail_au` | 0.25 | 0.001 to 10 | The gas tail's length when the comet is 1 AU from the sun |
| `seed` | 1 | -9223372036854775808 to 9223372036854775807 | Chooses the grains and the stars |
| `site` | none | | Where on the planet you watch from |
| **In an orbit** | | | |
| `perihelion_au` | | 0.005 to 1,000 | The closest distance to the sun |
| `eccentricity` | | 0 to 10 | 0 is a circle, and 1 or more never returns |
| `inclination_deg` | 0 | 0 to 180 | The tilt from the plane of the view from above |
| `ascending_node_deg` | 0 | -360 to 360 | Where it rises through that plane, counterclockwise from the right |
| `perihelion_argument_deg` | 0 | -360 to 360 | The angle from there to perihelion |
| `perihelion_day` | 0 | ±1,000,000 | When it's closest to the sun |
| **In `dust`** | | | |
| `smallest_microns`, `largest_microns` | | 0.01 to 1,000,000 | The grains' radii. Below 0.57, sunlight beats gravity |
| `grains_per_day` | 2,000 | 1 to a billion | At 1 AU, and four times that at half the distance. More are smoother and no brighter, but can [lengthen a short dust tail](#where-a-dust-tail-ends) |
| `speed_m_s` | 500 | 0 to 10,000 | How fast a typical 1 micron grain leaves, at 1 AU |
| `lifetime_days` | 60 | 0 to 100,000 | A grain fades for this long, and is then retired |
| **In an outburst** | | | |
| `day` | | from 0, before the last night | When it happens |
| `grains` | | 1 to a billion | Extra grains, each as bright as any other. Scale it with `grains_per_day` |
| `speed_m_s` | 1,000 | 0 to 10,000 | As in `dust` |
| **In `site`** | | | |
| `latitude_deg` | | -89 to 89 | North is positive |
| `tilt_deg` | 23.44 | 0 to 180 | The axial tilt. At 0 the north pole points at the viewer of the view from above, and tilt leans it toward that picture's top. The planet spins counterclockwise, seen from over that pole |
| `dark_deg` | 12 | 0 to 90 | It's dark when the sun's center is at least this far below the horizon |
| `lowest_deg` | 5 | 0 to 90 | The head must be at least this high |

A scene is refused if it would release more than 20,000,000 grains, counting its outbursts and the
days before the show.

## The options
| Option | Default | Meaning |
|-|-|-|
| `--glare DEGREES` | 15 | A night with the comet this near the sun, or nearer, is never recommended. Dust that near adds nothing to a tail |
| `--top N` | 10 | How many nights to list |
| `--at HH:MM` | each night's best | The time to look from the scene's site, from 00:00 to 23:59 |
| `--out FOLDER` | no frames | Where to save the frames |
| `--hours N` | 24 | The time between frames. It doesn't change the ranking |
| `--width N`, `--height N` | 960, 540 | A frame's size in pixels, up to 8192 |

A run replaces the files that have its frames' names, and never deletes one. It refuses a folder
that holds any other frame, since a player would go on into that. A frame is a file directly in the
folder that's named `above-`, `sky-` or `dome-`, four or more digits, and `.ppm`. So a scene with no
site is refused a folder with dome frames.

The command exits with 1 if a file can't be read or saved or the folder is refused, and with 2 for a
wrong option or scene. If the list can't be printed it exits with 101, or at once with 141 if the
pipe was closed. A run that fails while it's saving leaves the frames that it saved.

## From your town, and on the dome
Give the scene a `site`, as [examples/neowise.json](examples/neowise.json) does for 52° north.

    tmp/main examples/neowise.json --top 3 --out tmp/neowise

The list then says when and where to look.

    Rank  Night  Dust tail  Gas tail  From sun   Time  Altitude  Azimuth  Minutes
       1     91     53.54°    20.02°    51.42°  21:26    25.53°     287°      157
       2     90     53.53°    21.25°    49.97°  21:28    25.75°     290°      165
       3     89     53.20°    22.51°    48.40°  21:31    25.73°     293°      173

    Nights lost within 15° of the sun: 19 of 110
    Other nights out of sight: 48 of 110
    Grains: 687525 released = 530302 still tracked + 157223 retired

A night is one instant, seen from the planet's center with no refraction. Only the sky turns,
through the 1,440 minutes from 12:00, when the sun is highest, to 11:59.
- `Time` is the one that `--at` gives. Without that it's the dark minute when the head is highest,
  the first on a tie, or 00:00 if none is dark.
- `Altitude` and `Azimuth` say where the head is then. North is 0 and east is 90.
- `Minutes` counts those that are dark with the head high enough, evening and morning together.
- A night whose time isn't one of those minutes is out of sight. It isn't listed, and its sky and
  dome frames say so, unless it's lost in the glare.

Each frame also gets a dome, such as `dome-0091.ppm`, a square whose side is the smaller of
`--width` and `--height`. It shows the whole sky at the night's time, with the zenith at the center,
north at the top and east at the left. Distance from the center is proportional to the angle from
the zenith. Nothing below the horizon is drawn, but a tail that rises from a hidden head is. From
540 pixels up, the captions stay clear of the circle. Frame 0000, and a frame between nights, work
out their own time, unless `--at` gives it.

### At a time that you set
Use `--at` if your audience will look at the same time every night.

    tmp/main examples/neowise.json --at 22:30 --top 3

The best nights are the same here, but the comet is lower.

    Rank  Night  Dust tail  Gas tail  From sun   Time  Altitude  Azimuth  Minutes
       1     91     53.54°    20.02°    51.42°  22:30    16.44°     298°      157
       2     90     53.53°    21.25°    49.97°  22:30    17.12°     300°      165
       3     89     53.20°    22.51°    48.40°  22:30    17.73°     303°      173

    Nights lost within 15° of the sun: 19 of 110
    Other nights out of sight: 58 of 110
    Grains: 687525 released = 530302 still tracked + 157223 retired

Every row and every dome is then for 22:30, and so is the horizon that cuts the dust tail. `Minutes`
still counts over the whole night. Ten more nights are out of sight here, since the comet can be
seen on them, but not at 22:30.

The time is on the list's clock, so 01:45 comes later in the same night than 22:30. It has two
digits on each side of the colon, as in 09:30. A scene with no site is refused `--at`, with exit 2.

## Where a dust tail ends
Dust thins out and has no tip, so its tail ends where all the dust beyond is too faint to see. That
is fainter than one day's fresh dust (`grains_per_day` grains, lit as at 1 AU from the sun) would be
at 0.5 AU from the head. A grain fades with age, and counts a quarter as much at twice the distance
from the sun or from the head. No grain supplies more than an eighth of that light, so fewer than
eight make no tail. A grain that's seen at the `--glare` angle from the sun, or nearer, supplies
none. Nor does one that's on or below a site's horizon at the night's time.

Since it takes eight grains, a short tail grows with `grains_per_day`, until there are enough near
its end. With the comet on a circle at 1.1 AU, the planet on one at 1 AU, and dust of 100 to 1000
microns, night 20 has 0.82°, 1.00°, 1.30° and 1.45° at 20, 200, 2,000 and 20,000 grains a day, and
still 1.45° at 200,000.

The frames show fainter dust beyond that end, and the dust in the glare, and the sky frame has no
horizon. So a tail can look longer than the list and the caption say.

## Time and memory
On four cores Lantern takes about 25 seconds, or 5 without frames. Counting the grains takes a
moment, or up to 8 seconds for the longest show and lifetime. Tracking 20 million at once needs 3 GB
and a few seconds a night. Frames of 8192 by 8192 need 5 GB with the examples' grains, and 7 GB with
20 million. NEOWISE takes about 30 seconds, and a site adds 6 seconds to the longest show.

## Known limits
- An `--out` that's a file, or that holds a link or a folder with the name of one of the run's
  frames, fails only after the list is printed.
- An interrupted run leaves its frames mixed with the last run's, and nothing in the folder shows it.
- `--hours` can skip a recommended night. With `--hours 48`, no frame shows Lantern's night 71.
- Thousands of outbursts make a long show slow. A sparse show of 100,000 nights takes 6 seconds with
  none, 47 seconds with 2,000, and over 3 minutes with 10,000.
- A compass letter on the dome can cover a very low head.


Tails, altitudes and the glare angle are compared to a billionth of a degree, and that has two
limits of its own.
- The arithmetic's errors grow with each lap of an orbit, and can pass a billionth some 2,000 laps
  from `perihelion_day`. A night that's exactly at the glare angle can then count as clear.
- Very rarely, two tails that should tie lie so near the middle between two billionths that they're
  rounded apart.

## What's proved
`stet prove` shows that these hold for every input. The proofs cover what's done with an angle or a
position once it's worked out. The next section says what they leave out.

### The comet
- The gas tail points straight away from the sun, from where the comet is at that moment.
- Grains released equal grains still tracked plus grains retired. That counts every grain from one
  lifetime before day 0, and none is retired before its lifetime is over.
- No grain is tracked, drawn or measured before its release.
- Each outburst that the comet is given releases at least its number of grains, at its moment.

### The list
- A night is never listed when its angle from the sun is within `--glare`, or over it by no more
  than half a billionth of a degree. One that's a billionth over is clear of the glare.
- Night N is measured N days into the show, from where the planet then is.
- The longest tail comes first, listed nights that tie are in date order, and none is listed twice.
- No night that's clear of the glare and in sight is passed over for a worse one. The list is
  shorter than `--top` only if there are too few of those.
- From a site, a night is never listed unless, at its time, the sun is at least `dark_deg` down and
  the head at least `lowest_deg` up. Its minutes are counted over the whole night.
- With `--at`, every listed night is for that time.
- The search for a night's best time finds the first dark minute with the head at its highest.
- The rule for one grain's light gives it none in the glare, or on or below the horizon.

### The frames
- Frame N shows the moment N times `--hours` into the show. With `--at`, every sky and dome is
  worked out for that time of night.
- A dome's caption never gives a different time from the one that its sky is drawn for.
- A frame never gives a rank to a comet that's within `--glare` or out of sight.
- The frames are given the same best nights as the list.
- No grain changes the zoom or the aim of the view from above, or the aim of the sky view.
- A run with `--out` that exits with 0 has saved both views of every frame, and a dome too if the
  scene has a site.

### Your files
- No file is deleted, though a run saves over frames that have the same names as its own.
- Frames are saved only after the folder passes the check for old ones.
- If the scene or the folder is refused, or `--at` is given with no site, no list is printed and
  nothing on the disk changes.
- A scene's count of grains is checked against 20,000,000 before any is followed.

## What's only tested
`stet test --scripts` tries these on examples and on generated inputs. None of them is proved.

### The comet
- The orbits and the push of sunlight match small steps of Newton's law.
- The rate of release follows Kepler's second law, and the grains have the scene's sizes and speeds.
- The gas tail has the scene's length, and the scene's days are turned into the right seconds.
- All of the scene's outbursts reach the comet, and two at one moment add up.
- A comet has as much dust however late its show opens.
- The seed chooses the grains and the stars.

### The list
- The angles in the sky match trigonometry and an almanac's method, and are printed as shown above.
- The arithmetic's errors stay under a billionth of a degree, within the known limits. Tails are
  rounded to billionths, so mirrored nights tie.
- The dust tail ends as described above, and one stray grain can't set its length. Dust that's
  within your `--glare`, or below the horizon, doesn't change it.
- A site's times, altitudes, azimuths and minutes match an almanac's method, and are right on exact
  ties. Without `--at`, the list and the frames use each night's best time.
- `--at` accepts just the times from 00:00 to 23:59, and the sky has turned as far as the clock says.

### The frames
- A night's frames give the list's lengths and rank. Its dome also has the list's time, with the
  head at its altitude and azimuth.
- The pictures show the sun, the ring, the orbits and both tails at the pixels where they belong,
  and their captions can be read back. On the dome so can the compass, and the captions and the sky
  each keep to their own side of the circle.
- The view from above holds the sun, the planet, the head and the gas tail, and both views are
  steady after a close pass by the sun.
- The sky's field of view is set once, to suit the best night's tails. Apart from that, the scene's
  `dust` settings don't move a view.
- The examples' best nights keep most of their dust in the picture.

### Your files and your machine
- The frames have the names given above, and are saved in the `--out` folder.
- A folder is refused just when it holds a frame that the run wouldn't replace.
- The count that's checked against 20,000,000 is the number of grains that would be released.
- Frames that are far apart need no memory for the grains between them, and a frame needs only its
  share of memory for each pixel. slow/largest_frames.sh measures the largest frames.
- A scene that's in range doesn't stop the command with a panic.

## What's checked as it runs
The ranges above are checked as the input is read. Every call checks that Kepler's equation was
solved, and that the gas tail starts a sensible distance from the sun.

## Changing the program
The command starts in src/main.stet. The tests in src/main.tests and src/command/ run all of it on a
simulated machine, and the scripts in test/ run the built program. A module's own tests are in it or
beside it. [NOTES.md](NOTES.md) has the rules that a change must keep.
