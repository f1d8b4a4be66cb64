#!/bin/sh
# The longest show at a set time.
set -eu
. "$(dirname "$0")/longest_show.sh"

list_longest_show '22:30' --at 22:30
