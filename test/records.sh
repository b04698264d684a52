#!/bin/sh
# Tests what a hunt saves and draws when others share its record, damage it or replace it.
set -eu
. "$(dirname "$0")/helpers.sh"

# Hunts that share a record leave the longest of their games in it.
pids=
for seed in 1 2 3 4; do
  "$PROGRAM" hunt --playouts 20000 --searches 1 --seed $seed --record shared.json > "hunt$seed" 2>&1 &
  pids="$pids $!"
done
for pid in $pids; do wait "$pid"; done
longest=$(sed -n 's/.*found a game of \([0-9]*\) moves/\1/p' hunt? | sort -n | tail -n 1)
expect_exit 0 "$PROGRAM" show shared.json
expect_text out "$longest moves, with touching lines of 5 dots"

# If the record is damaged during a hunt, the next better game is drawn instead of being lost.
start_hunt --time 2m --searches 64 --seed 1 --record spoiled.json
wait_for_log 'hunting with'
spoil_record spoiled.json
expect_ending 1
expect_text drawn 'moves, with touching lines of 5 dots'

# Whatever happens to the file meanwhile, a hunt ends with the longer of its own record and the
# file's, both drawn and saved. With one iteration it never learns, so it finds no better game.
expect_exit 0 "$PROGRAM" hunt --seed 1 --searches 4 --playouts 1 --record short.json
expect_exit 0 "$PROGRAM" hunt --seed 1 --searches 4 --playouts 20000 --record medium.json
expect_exit 0 "$PROGRAM" hunt --seed 1 --searches 4 --playouts 100000 --record long.json

expect_record_after() {
  expected=$1
  shift
  cp medium.json changed.json
  start_hunt --time 2m --seed 1 --searches 1 --iterations 1 --record changed.json
  wait_for_log 'hunting with'
  "$@"
  expect_ending_after TERM 0
  cmp "$expected" changed.json
  expect_exit 0 "$PROGRAM" show "$expected"
  diff drawn out
}

expect_record_after medium.json rm changed.json
expect_record_after medium.json cp short.json changed.json
expect_record_after long.json cp long.json changed.json
