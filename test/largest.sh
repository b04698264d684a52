#!/bin/sh
# Runs the longest games and the largest settings through the built program.
set -eu

hunt() { "$PROGRAM" hunt --seed 1 "$@" > out; }

# With lines of two, a game never ends, so it fills the paper and says that it could go on.
hunt --line 2 --playouts 5 --searches 2 --record full.json --found try.txt
grep -x '4,095 moves, with touching lines of 2 dots' out
grep 'The game could go on' out
"$PROGRAM" show full.json | diff - out

# That game is the longest opening that can be kept.
"$PROGRAM" moves full.json > full.txt
cmp full.txt try.txt
hunt --line 2 --opening full.txt --record copy.json
cmp full.json copy.json
hunt --line 2 --opening full.json --keep 4000 --playouts 5 --searches 2
"$PROGRAM" show full.json | diff - out

# The moves that aren't kept can go far past the paper.
echo o > dot
awk 'BEGIN { for (x = 1; x <= 20000; x++) print x ". " x ",0 on " x - 1 ",0 to " x ",0" }' > row.txt
hunt --start dot --line 2 --opening row.txt --keep 32 --playouts 1 --searches 1 --record row.json
grep -x '20,000 moves, with touching lines of 2 dots' out
"$PROGRAM" moves row.json | diff - row.txt

# A try stays on the paper, and replaces even that list.
hunt --start dot --line 2 --opening row.txt --keep 32 --playouts 1 --searches 1 --found row.txt
grep -x '20,000 moves, with touching lines of 2 dots' out
hunt --start dot --line 2 --opening row.txt
grep -x '4,095 moves, with touching lines of 2 dots' out

# The largest start, with one point in five empty, has thousands of moves open at once.
awk 'BEGIN {
  for (y = 0; y < 64; y++) {
    for (x = 0; x < 64; x++) printf ((x + 2 * y) % 5 ? "o" : ".")
    print ""
  }
}' > dense
hunt --start dense --playouts 5 --searches 2
grep -x '819 moves, with touching lines of 5 dots' out

hunt --line 23 --playouts 100 --searches 2
grep 'moves, with touching lines of 23 dots' out

hunt --searches 1024 --levels 1 --playouts 3
hunt --searches 1 --levels 255 --iterations 1 --playouts 3
