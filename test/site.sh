#!/bin/sh
# The longest show from a site, with every night that can be seen listed, and a large dome.
set -eu

cat > scene.json <<'END'
{
  "nights": 100000,
  "comet": { "perihelion_au": 0.6, "eccentricity": 0.7, "inclination_deg": 50 },
  "planet": { "perihelion_au": 1, "eccentricity": 0 },
  "dust": { "smallest_microns": 1, "largest_microns": 1, "grains_per_day": 1, "lifetime_days": 1 },
  "site": { "latitude_deg": 60, "lowest_deg": 20 }
}
END

"$PROGRAM" scene.json --top 100000 --out frames --hours 9999999 --width 2048 --height 2100 > report

# Each night is listed, in the glare or out of sight, and those that are listed are high enough.
awk '
  $1 ~ /^[0-9]+$/ { listed++; if ($7 + 0 < 20 || $8 + 0 > 359 || $9 < 1) bad = 1 }
  / of 100000$/ { lost += $(NF - 2) }
  END { exit bad || !listed || listed + lost != 100000 }
' report

[ "$(head -n 3 frames/dome-0000.ppm | tr '\n' ' ')" = 'P6 2048 2048 255 ' ]
[ "$(wc -c < frames/dome-0000.ppm)" -eq $((17 + 2048 * 2048 * 3)) ]
