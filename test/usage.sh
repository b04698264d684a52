#!/bin/sh
# Tests the output and exit codes of commands that end at once.
set -eu
. "$(dirname "$0")/helpers.sh"

expect_exit 2 "$PROGRAM" show missing
expect_text err 'no such file or folder'

expect_exit 0 "$PROGRAM" --help
expect_text out usage
