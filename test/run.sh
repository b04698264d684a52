#!/bin/sh
# Tests the output and exit codes of the built program, $PROGRAM. It runs in an empty folder.
set -eu

# Runs a command, saves what it prints in the files out and err, and checks its exit code.
expect_exit() {
  expected_code=$1
  shift
  code=0
  "$@" > out 2> err || code=$?
  if [ "$code" != "$expected_code" ]; then
    echo "$*: expected exit code $expected_code, but got $code: $(cat err)"
    exit 1
  fi
}

expect_text() {
  grep -qF -- "$2" "$1" || { echo "expected '$2' in $1, but got: $(cat "$1")"; exit 1; }
}

expect_exit 2 "$PROGRAM" show missing
expect_text err 'no such file or folder'

expect_exit 0 "$PROGRAM" --help
expect_text out usage

wait_for_text() {
  for _ in $(seq 600); do
    if grep -qF -- "$2" "$1" 2> /dev/null; then return; fi
    sleep 0.1
  done
  expect_text "$1" "$2"
}

# A hunt stops at its time limit, and its record shows the same game.
expect_exit 0 "$PROGRAM" hunt --time 300ms --record timed.json
mv out hunted
expect_exit 0 "$PROGRAM" show timed.json
diff hunted out

# A signal stops a hunt, which still draws its record.
for signal in INT TERM; do
  "$PROGRAM" hunt --time 2m --record "$signal.json" > hunted 2> "$signal.log" &
  wait_for_text "$signal.log" 'found a game'
  kill -s "$signal" $!
  wait_for_text "$signal.log" 'stopped after'
  wait $!
  expect_exit 0 "$PROGRAM" show "$signal.json"
  diff hunted out
done

# Hunts that share a record leave the longest of their games in it.
pids=
for seed in 1 2 3 4; do
  "$PROGRAM" hunt --playouts 20000 --searches 1 --seed $seed --record shared.json > "hunt$seed" 2>&1 &
  pids="$pids $!"
done
for pid in $pids; do wait "$pid"; done
longest=$(sed -n 's/.*found a game of \([0-9]*\) moves/\1/p' hunt? | sort -n | tail -n 1)
expect_exit 0 "$PROGRAM" show shared.json
expect_text out "$longest moves, with touching lines of 5 dots"

# If the record is damaged during a hunt, the next better game is drawn instead of being lost.
"$PROGRAM" hunt --time 2m --searches 64 --seed 1 --record spoiled.json > hunted 2> spoiled.log &
wait_for_text spoiled.log 'hunting with'
until grep -q "isn't a record" spoiled.log || ! kill -0 $! 2> /dev/null; do
  echo spoiled > spoiled.json
  sleep 0.1
done
code=0
wait $! || code=$?
[ "$code" = 1 ]
expect_text hunted 'moves, with touching lines of 5 dots'

# Whatever happens to the file meanwhile, a hunt ends with the longer of its own record and the
# file's, both drawn and saved. With one iteration it never learns, so it finds no better game.
expect_exit 0 "$PROGRAM" hunt --seed 1 --searches 4 --playouts 1 --record short.json
expect_exit 0 "$PROGRAM" hunt --seed 1 --searches 4 --playouts 20000 --record medium.json
expect_exit 0 "$PROGRAM" hunt --seed 1 --searches 4 --playouts 100000 --record long.json

expect_record_after() {
  expected=$1
  shift
  cp medium.json changed.json
  rm -f changed.log
  "$PROGRAM" hunt --time 2m --seed 1 --searches 1 --iterations 1 --record changed.json \
    > hunted 2> changed.log &
  wait_for_text changed.log 'hunting with'
  "$@"
  kill -s TERM $!
  wait $!
  cmp "$expected" changed.json
  expect_exit 0 "$PROGRAM" show "$expected"
  diff hunted out
}

expect_record_after medium.json rm changed.json
expect_record_after medium.json cp short.json changed.json
expect_record_after long.json cp long.json changed.json
