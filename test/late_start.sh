#!/bin/sh
# Comet Lantern without its outburst, in a show that opens 55 days later, at perihelion.
set -eu

cat > scene.json <<'END'
{
  "nights": 65,
  "comet": {
    "perihelion_au": 0.4, "eccentricity": 0.995, "inclination_deg": 35,
    "ascending_node_deg": 30, "perihelion_argument_deg": 5, "perihelion_day": 0
  },
  "planet": { "perihelion_au": 0.983, "eccentricity": 0.017, "perihelion_day": -55 },
  "dust": { "smallest_microns": 0.6, "largest_microns": 30 }
}
END

# The full show's nights 71 and 72 nearly tie, with about 53° of dust.
"$PROGRAM" scene.json --top 1 > report
cat report
awk '$1 == 1 { ok = ($2 == 16 || $2 == 17) && $3 + 0 > 52 && $3 + 0 < 54 } END { exit !ok }' report
