#!/bin/sh
# Runs the built program, $PROGRAM, in an empty folder.
set -eu

# A comet that grazes the sun releases about a million grains.
cat > scene.json <<'END'
{
  "nights": 20,
  "comet": { "perihelion_au": 0.005, "eccentricity": 1, "inclination_deg": 140, "perihelion_day": 5 },
  "planet": { "perihelion_au": 1, "eccentricity": 0, "perihelion_argument_deg": 90 },
  "dust": { "smallest_microns": 0.3, "largest_microns": 30, "grains_per_day": 300 }
}
END

"$PROGRAM" scene.json --glare 20 --out frames --hours 240 > report
awk '$1 ~ /^[0-9]+$/ { rows++; if ($5 + 0 <= 20) bad = 1 } END { exit bad || !rows }' report
awk '/^Grains/ { ok = $2 > 900000 && $2 == $5 + $9 } END { exit !ok }' report

# Nights 0, 10 and 20 each have two whole frames, and no two are the same.
for frame in frames/*; do
  [ "$(head -n 3 "$frame" | tr '\n' ' ')" = 'P6 960 540 255 ' ]
  [ "$(wc -c < "$frame")" -eq $((15 + 960 * 540 * 3)) ]
done
[ "$(cksum frames/* | cut -d ' ' -f 1 | sort -u | wc -l)" -eq 6 ]

# A night looks the same in another run, with fewer frames before it.
"$PROGRAM" scene.json --glare 20 --out again --hours 480 > report-again
cmp report report-again
cmp frames/above-0002.ppm again/above-0001.ppm
cmp frames/sky-0002.ppm again/sky-0001.ppm

# That shorter run is refused the longer one's folder, and changes nothing there.
cksum frames/* > before
status=0
"$PROGRAM" scene.json --out frames --hours 480 > refused 2> message || status=$?
[ "$status" -eq 1 ]
[ ! -s refused ]
grep -q above-0002.ppm message
cksum frames/* | cmp - before
