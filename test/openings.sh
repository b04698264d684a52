#!/bin/sh
# Hunts on from a given game, with real files, pipes and time.
set -eu
. "$(dirname "$0")/helpers.sh"

length() { "$PROGRAM" moves "$1" | wc -l; }

"$PROGRAM" hunt --seed 1 --searches 2 --playouts 100 --record best.json > /dev/null
"$PROGRAM" moves best.json > given.txt

# A finished game leaves nothing to search, however much time there is.
timeout -s KILL 60 "$PROGRAM" hunt --opening given.txt --time 1h --record copy.json > /dev/null
cmp best.json copy.json

# The given game is saved before the search starts, so even a hunt that's killed has kept it.
start_hunt --opening given.txt --keep 0 --seed 1 --searches 1 --iterations 1 --time 1m \
  --record killed.json
wait_for_log 'hunting with'
expect_ending_after KILL 137
[ "$(length killed.json)" -ge "$(length best.json)" ]

# A record is improved in place, and a pipe of its first moves gives the same game.
head -n 20 given.txt > kept.txt
hunt() { "$PROGRAM" hunt --seed 1 --searches 2 --playouts 20000 "$@"; }
hunt --opening best.json --keep 20 --record best.json > improved
[ "$(length best.json)" -gt "$(length copy.json)" ]
"$PROGRAM" moves best.json | head -n 20 | diff - kept.txt
head -n 20 given.txt | hunt --opening /dev/stdin | diff - improved
