#!/bin/bash
# Gives a hunt its files by names that aren't plain paths.
set -eu
. "$(dirname "$0")/helpers.sh"

hunt() { "$PROGRAM" hunt --playouts 50 --searches 1 --seed 1 "$@"; }

printf 'oooo\n' > start.txt
printf '# no moves yet\n' > opening.txt
hunt --start start.txt > expected
grep -x '1 move, with touching lines of 5 dots' expected

# Each of these gives the file $1 to the option $2, and passes on any other options.
by_substitution() { hunt "$2" <(cat "$1") "${@:3}"; }
by_pipe() { cat "$1" | hunt "$2" /dev/stdin "${@:3}"; }
by_redirection() { hunt "$2" /dev/stdin "${@:3}" < "$1"; }
by_descriptor() { hunt "$2" /dev/fd/3 "${@:3}" 3< "$1"; }
by_removed_file() { cp "$1" gone; { rm gone; hunt "$2" /dev/fd/3 "${@:3}"; } 3< gone; }
by_link() { ln -sf "$1" link; hunt "$2" link "${@:3}"; }
by_hard_link() { ln -f "$1" hard; hunt "$2" hard "${@:3}"; }

by_named_pipe() {
  rm -f fifo
  mkfifo fifo
  timeout 60 cp "$1" fifo &
  hunt "$2" fifo "${@:3}"
}

# The command draws the same game with --found, whether or not its files are there yet.
expect_same_with_try() {
  "$@" > drawn
  cmp expected drawn
  rm -f try.txt best.json
  for record in '' '--record best.json' '--record best.json'; do
    "$@" $record --found try.txt > drawn
    cmp expected drawn
    echo '1. 4,0 on 0,0 to 4,0' | cmp - try.txt
  done
}

for way in substitution pipe redirection descriptor removed_file link hard_link named_pipe; do
  echo "by $way"
  expect_same_with_try "by_$way" start.txt --start
  expect_same_with_try "by_$way" opening.txt --opening --start start.txt
done

# By whatever name a hunt has its start or its record, --found can't be that file.
expect_refusal() {
  cp "$2" before
  expect_exit 2 "$@" --found "$2"
  grep -x "morpion: $2: --found and $3 can't be the same file" err
  cmp before "$2"
}

for way in redirection descriptor link hard_link; do
  expect_refusal "by_$way" start.txt --start
  expect_refusal "by_$way" best.json --record --start start.txt
done
