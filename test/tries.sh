#!/bin/sh
# Keeps tries with --found, on real files, signals and time.
set -eu

# Hunts that share a file take turns, and none is refused for that.
pids=
for seed in 1 2 3 4; do
  for _ in $(seq 25); do
    "$PROGRAM" hunt --line 4 --playouts 1 --searches 1 --seed $seed --found shared.txt > /dev/null
  done 2> "shared$seed.log" &
  pids="$pids $!"
done
for pid in $pids; do wait "$pid"; done
"$PROGRAM" hunt --line 4 --opening shared.txt > /dev/null 2> shared.log
grep 'nothing to search' shared.log
