#!/bin/sh
# One frame of NEOWISE at its best, at the largest size, in 6 GB. It takes over a minute, so run it
# by hand, in an empty folder, with the built program's path in PROGRAM.
set -eu

cat > scene.json <<'END'
{
  "nights": 1,
  "comet": {
    "perihelion_au": 0.2947, "eccentricity": 0.9992, "inclination_deg": 128.94,
    "ascending_node_deg": 61.01, "perihelion_argument_deg": 37.28, "perihelion_day": -27.32
  },
  "planet": {
    "perihelion_au": 0.9833, "eccentricity": 0.0167, "perihelion_argument_deg": 102.9,
    "perihelion_day": -208.5
  },
  "dust": { "smallest_microns": 0.6, "largest_microns": 30 },
  "site": { "latitude_deg": 52 }
}
END

python3 - "$PROGRAM" scene.json --out frames --hours 48 --width 8192 --height 8192 <<'END'
import resource, subprocess, sys

subprocess.run(sys.argv[1:], check=True)
gigabytes = resource.getrusage(resource.RUSAGE_CHILDREN).ru_maxrss * 1024 / 1e9
print(f"Peak memory: {gigabytes:.1f} GB")
sys.exit(gigabytes > 6)
END

for view in above sky dome; do
  [ "$(wc -c < frames/$view-0000.ppm)" -eq $((17 + 8192 * 8192 * 3)) ]
done
