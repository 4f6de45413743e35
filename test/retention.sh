#!/bin/sh
# Runs the built program on the default sale with --retention.
set -eu

# Checks that the option adds this figure to the report, and changes nothing else.
expect_held() {
  most=$1 retention=$2
  shift 2
  "$PROGRAM" "$@" > expected
  echo "The log held at most $most entries at once, of 652,835 in all." >> expected
  "$PROGRAM" "$@" --retention "$retention" > out
  diff expected out
}

expect_held 495,556 5h --every 1h
expect_held 652,835 8760h

# The consumers fall hours behind these, so the log keeps what they still need.
expect_held 242,128 1h
expect_held 233,046 1s
expect_held 72,955 1s --max-lag 5m
