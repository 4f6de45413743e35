#!/bin/sh
# Runs the built program on the default sale with --retention.
set -eu

# Checks that the option adds this figure to the report in `plain`, and changes nothing else.
expect_held() {
  most=$1
  shift
  "$PROGRAM" "$@" > out
  echo "The log held at most $most entries at once, of 652,835 in all." | cat plain - | diff - out
}

# The same, when the report also has to warn that it kept this many entries, up to this age.
expect_kept() {
  most=$1 kept=$2 age=$3
  shift 3
  "$PROGRAM" "$@" > out
  cat plain - <<END | diff - out
The log held at most $most entries at once, of 652,835 in all.
It kept $kept entries past --retention, up to an age of $age. Dropping on time could lose events.
END
}

"$PROGRAM" --every 1h > plain
expect_held 495,556 --every 1h --retention 5h
expect_held 652,835 --every 1h --retention 8760h

# The consumers fall further behind than these, so the log keeps what they still need.
expect_kept 242,128 302,717 "2h 24m" --every 1h --retention 1h
expect_kept 233,046 557,679 "2h 24m" --every 1h --retention 1s

"$PROGRAM" --max-lag 5m > plain
expect_kept 72,955 549,129 "34m 25s" --max-lag 5m --retention 1s
