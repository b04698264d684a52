#!/bin/sh
# A signal ends a hunt even if nobody is reading what it prints.
set -eu
. "$(dirname "$0")/helpers.sh"

# This holds a pipe open, and keeps it full.
mkfifo pipe
exec 3<> pipe
timeout 100 cat /dev/zero > pipe &
trap "kill $!" EXIT

# Signals the hunt once it has made this record. If that doesn't end it, timeout kills it.
expect_signal_to_end() {
  wait_until [ -e "$1" ]
  expect_ending_after TERM 143
}

timeout -s KILL 40 "$PROGRAM" hunt --searches 1 --record stdout.json > pipe 2> log &
expect_signal_to_end stdout.json

timeout -s KILL 40 "$PROGRAM" hunt --searches 1 --record stderr.json > drawn 2> pipe &
expect_signal_to_end stderr.json
