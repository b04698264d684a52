#!/bin/sh
# A signal ends a hunt even if nobody is reading what it prints.
set -eu

# This holds a pipe open, and keeps it full.
mkfifo pipe
exec 3<> pipe
timeout 100 cat /dev/zero > pipe &
trap "kill $!" EXIT

# Signals the hunt once it has made this record. If that doesn't end it, timeout kills it.
expect_signal_to_end() {
  while [ ! -e "$1" ] && kill -0 $!; do sleep 0.1; done
  kill -s TERM $!
  code=0
  wait $! || code=$?
  [ "$code" = 143 ] || { echo "$1: expected SIGTERM's exit code, but got $code"; exit 1; }
}

timeout -s KILL 40 "$PROGRAM" hunt --searches 1 --record stdout.json > pipe 2> /dev/null &
expect_signal_to_end stdout.json

timeout -s KILL 40 "$PROGRAM" hunt --searches 1 --record stderr.json > /dev/null 2> pipe &
expect_signal_to_end stderr.json
