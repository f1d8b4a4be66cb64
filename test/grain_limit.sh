#!/bin/sh
# The slowest kind of scene to refuse: the longest show and lifetime, with the limit passed only on
# the last days.
set -eu

cat > scene.json <<'END'
{
  "nights": 100000,
  "comet": { "perihelion_au": 1, "eccentricity": 1, "perihelion_day": 100000 },
  "planet": { "perihelion_au": 2, "eccentricity": 0 },
  "dust": {
    "smallest_microns": 1, "largest_microns": 1, "grains_per_day": 165000, "lifetime_days": 100000
  }
}
END

status=0
"$PROGRAM" scene.json --out frames > report 2> message || status=$?
[ "$status" -eq 2 ]
[ ! -s report ]
[ ! -e frames ]
grep -q 20000000 message

# Exactly the limit is allowed. The steady release is 19,999,795 grains.
cat > scene.json <<'END'
{
  "nights": 100,
  "comet": { "perihelion_au": 0.7, "eccentricity": 0 },
  "planet": { "perihelion_au": 1, "eccentricity": 0 },
  "dust": {
    "smallest_microns": 1, "largest_microns": 1, "grains_per_day": 97999, "lifetime_days": 0
  },
  "outbursts": [{ "day": 1, "grains": 205 }]
}
END

"$PROGRAM" scene.json > report
grep -q '^Grains: 20000000 released' report
