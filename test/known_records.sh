#!/bin/sh
# With lines of four on the cross, exhaustive searches have shown that the longest games have 62
# moves (touching) and 35 (disjoint). Less would mean a weak search, and more a wrong rule.
set -eu

# A two-level search reaches these about once in 30 tries, and this makes 200 tries.
hunt() { "$PROGRAM" hunt --line 4 --levels 2 --searches 4 --playouts 500000 --seed 1 "$@"; }

hunt > out
tail -n 1 out | grep -x '62 moves, with touching lines of 4 dots'

hunt --disjoint > out
tail -n 1 out | grep -x '35 moves, with disjoint lines of 4 dots'
