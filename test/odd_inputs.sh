#!/bin/bash
# Gives a hunt its files by names that aren't plain paths.
set -eu

hunt() { "$PROGRAM" hunt --playouts 50 --searches 1 --seed 1 "$@"; }

printf 'oooo\n' > start.txt
hunt --start start.txt > expected
grep -x '1 move, with touching lines of 5 dots' expected

hunt --start <(printf 'oooo\n') --found try.txt > drawn
cmp expected drawn
echo '1. 4,0 on 0,0 to 4,0' | cmp - try.txt
