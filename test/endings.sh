#!/bin/sh
# Tests when a hunt ends, and what it has kept by then. These need the real clock.
set -eu
. "$(dirname "$0")/helpers.sh"

lengths_found() { sed -n 's/.*found a game of \([0-9,]*\) moves/\1/p' "$1"; }
has_found_two() { [ "$(lengths_found log | wc -l)" -ge 2 ]; }
seconds_run() { sed -n 's/^ *\([0-9]*\)\..*stopped after.*/\1/p' "$1"; }

# SIGTERM ends this if it's still running after 15 s.
hunt() { timeout 15 "$PROGRAM" hunt --seed 1 "$@"; }

# A hunt stops at its time limit, and its record shows the same game.
expect_exit 0 "$PROGRAM" hunt --time 300ms --record timed.json
mv out drawn
expect_exit 0 "$PROGRAM" show timed.json
diff drawn out

# A signal stops a hunt, which still draws its record.
for signal in INT TERM; do
  start_hunt --time 2m --record "$signal.json"
  wait_for_log 'found a game'
  kill -s "$signal" $!
  wait_for_log 'stopped after'
  expect_ending 0
  expect_exit 0 "$PROGRAM" show "$signal.json"
  diff drawn out
done

# A hunt takes the time that it's given, and the default one doesn't apply to --playouts.
hunt --searches 1 --playouts 1000000000 > /dev/null 2> log &
hunt --searches 1 > /dev/null 2> default.log
[ "$(seconds_run default.log)" -ge 10 ]
hunt --searches 1 --playouts 1000000000 --time 2s > /dev/null 2> timed.log
[ "$(seconds_run timed.log)" -ge 2 ]
expect_ending 124

# A hunt that's ended early draws its best game, though most of its searches haven't had a turn.
STET_CORES=1 hunt --line 2 --searches 64 --playouts 1000 --time 0s > out 2> early.log
grep -x '4,095 moves, with touching lines of 2 dots' out

# A hunt that's killed has saved each game that it reported, except perhaps the last.
for limit in '' '--playouts 1000000000'; do
  rm -f killed.json
  start_hunt --seed 1 --searches 64 --time 1m $limit --record killed.json
  wait_until has_found_two
  expect_ending_after KILL 137
  saved=$("$PROGRAM" show killed.json | sed -n 's/ moves, with .*//p')
  [ "$saved" -ge "$(lengths_found log | tail -n 2 | head -n 1)" ]
done
