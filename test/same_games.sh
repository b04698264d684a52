#!/bin/sh
# A seed repeats a hunt, so tuning mustn't change a single move. These are the checksums of the
# diagrams that the first release drew.
set -eu

expect_game() {
  expected=$1
  shift
  "$PROGRAM" hunt --seed 1 "$@" > out 2> err
  if [ "$(cksum < out)" != "$expected" ]; then
    echo "hunt $*: drew another game, $(cksum < out): $(tail -n 1 out)"
    exit 1
  fi
}

expect_game '3642386549 1708' --searches 4 --playouts 100000
expect_game '3642386549 1708' --searches 4 --playouts 100000 --found try.txt
expect_game '3410183509 1244' --searches 4 --playouts 100000 --disjoint
expect_game '2097494991 1661' --searches 7 --playouts 30000 --levels 3 --iterations 20
expect_game '3815195945 1464' --searches 2 --playouts 30000 --levels 2 --iterations 5000
expect_game '1365224928 1266' --searches 4 --playouts 50000 --line 4
expect_game '3431211614 868' --searches 16 --playouts 20000 --line 4 --disjoint --levels 2
expect_game '1115935458 1250' --searches 3 --playouts 5000 --line 6
expect_game '1236374489 3308' --searches 3 --playouts 5000 --line 9 --disjoint
expect_game '1947645495 40530' --searches 2 --playouts 20 --line 3
expect_game '758760769 40419' --searches 2 --playouts 5 --line 2 --disjoint
