#!/bin/sh
# The longest show at each night's best time, and a large dome.
set -eu
. "$(dirname "$0")/longest_show.sh"

list_longest_show '..:..' --out frames --hours 9999999 --width 2048 --height 2100
[ "$(head -n 3 frames/dome-0000.ppm | tr '\n' ' ')" = 'P6 2048 2048 255 ' ]
[ "$(wc -c < frames/dome-0000.ppm)" -eq $((17 + 2048 * 2048 * 3)) ]
