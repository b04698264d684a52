# Shared by the scripts here. Each of them runs in an empty folder, and tries the built $PROGRAM.

give_up() {
  echo "$*" >&2
  exit 1
}

has_text() { grep -qF -- "$2" "$1"; }

expect_text() { has_text "$1" "$2" || give_up "expected '$2' in $1, but got: $(cat "$1")"; }

# expect_code CODE LOG COMMAND... runs the command, and shows the log if it exits with another code.
expect_code() {
  expected_code=$1
  log_to_show=$2
  shift 2
  code=0
  "$@" || code=$?
  [ "$code" = "$expected_code" ] ||
    give_up "$*: expected exit code $expected_code, but got $code: $(cat "$log_to_show")"
}

captured() { "$@" > out 2> err; }

# expect_exit CODE COMMAND... runs the command, and leaves what it prints in the files out and err.
expect_exit() {
  expected_code=$1
  shift
  expect_code "$expected_code" err captured "$@"
}

# Starts a hunt in the background, which prints to the files drawn and log. The helpers below are
# about the last job that was started.
start_hunt() {
  : > log
  "$PROGRAM" hunt "$@" > drawn 2> log &
}

# Repeats a command until it succeeds, and gives up after a minute, or if the job ends first.
wait_until() {
  for _ in $(seq 600); do
    if "$@"; then return; fi
    kill -0 $! 2> /dev/null || break
    sleep 0.1
  done
  "$@" || give_up "gave up waiting for $*: $(cat log)"
}

wait_for_log() { wait_until has_text log "$1"; }

# Waits for the job to end, and checks its exit code.
expect_ending() { expect_code "$1" log wait $!; }

# expect_ending_after SIGNAL CODE
expect_ending_after() {
  kill -s "$1" $!
  expect_ending "$2"
}

spoil_once() {
  echo spoiled > "$1"
  has_text log "isn't a record"
}

# Damages the hunt's record until it notices. Once may not do, since a save could be under way.
spoil_record() { wait_until spoil_once "$1"; }
