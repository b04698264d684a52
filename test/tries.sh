#!/bin/sh
# Keeps tries with --found, on real files, signals and time.
set -eu
. "$(dirname "$0")/helpers.sh"

# Hunts that share a file take turns, and none is refused for that.
pids=
for seed in 1 2 3 4; do
  for _ in $(seq 25); do
    "$PROGRAM" hunt --line 4 --playouts 1 --searches 1 --seed $seed --found shared.txt > /dev/null
  done 2> "shared$seed.log" &
  pids="$pids $!"
done
for pid in $pids; do wait "$pid"; done
"$PROGRAM" hunt --line 4 --opening shared.txt > /dev/null 2> shared.log
grep 'nothing to search' shared.log

# Starts a long hunt, and returns once it has found a game.
start_long_hunt() {
  start_hunt --time 1m "$@"
  wait_for_log 'found a game'
}

# However a hunt ends, its try is the game that it saves, even where many searches tie.
"$PROGRAM" hunt --time 1s --line 4 --disjoint --searches 64 --record timed.json --found try.txt > drawn
"$PROGRAM" moves timed.json | cmp - try.txt
for signal in INT TERM; do
  start_long_hunt --record "$signal.json" --found try.txt
  expect_ending_after "$signal" 0
  "$PROGRAM" moves "$signal.json" | cmp - try.txt
done

# A killed hunt leaves the last try, and doesn't create one.
for file in try.txt new.txt; do
  start_long_hunt --found "$file"
  expect_ending_after KILL 137
done
"$PROGRAM" moves TERM.json | cmp - try.txt
[ ! -e new.txt ]

# If the try can't be written, the hunt saves and draws, and then exits with 2, even after a signal.
mkdir gone
start_long_hunt --record kept.json --found gone/try.txt
rmdir gone
expect_ending_after TERM 2
tail -n 1 log | grep -x 'morpion: "gone/try.txt": no such file or folder'
"$PROGRAM" show kept.json | diff - drawn

# If the record can't be saved, the try is still written.
start_long_hunt --searches 64 --seed 1 --record spoiled.json --found rescued.txt
spoil_record spoiled.json
expect_ending 1
"$PROGRAM" hunt --opening rescued.txt | diff - drawn

# A link doesn't hide a record, even one that the hunt has yet to create.
ln -s linked.json link
for _ in missing there; do
  expect_exit 2 "$PROGRAM" hunt --playouts 1 --record linked.json --found link
  [ ! -s out ]
  "$PROGRAM" show linked.json > /dev/null
done
