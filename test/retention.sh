#!/bin/sh
# Runs the built program on the default sale with --retention.
set -eu

# These print the two lines that --retention may add to the report.
held() { echo "The log held at most $1 entries at once, of 652,835 in all."; }
kept() {
  echo "It kept $1 entries past --retention, up to an age of $2." \
    "Dropping on time could lose events."
}

# Checks that these options give the report in `plain`, and then just the lines on standard input.
expect_added() {
  "$PROGRAM" "$@" > out
  cat plain - | diff - out
}

"$PROGRAM" --every 1h > plain
held 495,556 | expect_added --every 1h --retention 5h
held 652,835 | expect_added --every 1h --retention 8760h

# The consumers fall further behind than these, so the log keeps what they still need.
{ held 242,128; kept 302,717 "2h 24m"; } | expect_added --every 1h --retention 1h
{ held 233,046; kept 557,679 "2h 24m"; } | expect_added --every 1h --retention 1s

"$PROGRAM" --max-lag 5m > plain
{ held 72,955; kept 549,129 "34m 25s"; } | expect_added --max-lag 5m --retention 1s
