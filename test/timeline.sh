#!/bin/sh
# Runs the built program on timelines at their limit of 1,000,000 rows.
set -eu

fail() { echo "$1"; cat err; exit 1; }

# After a lull, 2,000 orders come at once and the log is cut. Ten lanes take 11 seconds over them,
# and one lane takes 99. Each second of the lull adds a row.
burst_after() {
  "$PROGRAM" --rush "$1" --split-at "$1" --rush-orders 0 --calm 0s --calm-orders 2000 --events 1 \
    --gap 0s --capacity 1000 --workers 10 --crashes 0 --every 1s > out 2> err
}

# The run with one lane lasts over 1,000,000 seconds, but it has no timeline.
burst_after 999977s || fail "a timeline of exactly 1,000,000 rows was refused"
rows=$(grep -cE '^ *[0-9]+:[0-9]{2}:[0-9]{2} ' out)
[ "$rows" = 1000000 ] || fail "expected 1,000,000 rows, and got $rows"
grep -qE '^Old orders, one lane .* 1m 39s$' out || fail "the run with one lane was cut short"

# The row that's too many is the one where the last lane closes.
code=0
burst_after 999978s || code=$?
[ "$code" = 2 ] || fail "a timeline of 1,000,001 rows exited with $code, and not 2"
[ ! -s out ] || fail "a run that was refused printed a report"
[ "$(wc -l < err)" -eq 1 ] && grep -q '1,000,000 rows.*--every' err || fail "wrong message:"
