# What site.sh and set_time.sh share. They're two scripts so that they run side by side.

# list_longest_show TIME OPTION... runs the longest show from a site, and lists every night that can
# be seen. Each listed time must match the pattern TIME.
list_longest_show() {
  pattern=$1
  shift
  cat > scene.json <<'END'
{
  "nights": 100000,
  "comet": { "perihelion_au": 0.6, "eccentricity": 0.7, "inclination_deg": 50 },
  "planet": { "perihelion_au": 1, "eccentricity": 0 },
  "dust": { "smallest_microns": 1, "largest_microns": 1, "grains_per_day": 1, "lifetime_days": 1 },
  "site": { "latitude_deg": 60, "lowest_deg": 20 }
}
END

  "$PROGRAM" scene.json --top 100000 "$@" > report

  # Each night is listed, in the glare or out of sight, and those that are listed are high enough.
  awk -v time="^$pattern\$" '
    $1 ~ /^[0-9]+$/ { listed++; if ($6 !~ time || $7 + 0 < 20 || $8 + 0 > 359 || $9 < 1) bad = 1 }
    / of 100000$/ { lost += $(NF - 2) }
    END { exit bad || !listed || listed + lost != 100000 }
  ' report
}
