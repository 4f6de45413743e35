#!/bin/sh
# Runs the built program on full-size sales.
set -eu
. "$(dirname "$0")/helpers.sh"

expect_line() {
  grep -qE -- "$1" out || { echo "expected a line like '$1' in:"; cat out; exit 1; }
}

# The default sale falls hours behind. Then three lanes open, and close one by one.
"$PROGRAM" > out
expect_line '^160,000 orders: 640,000 events took effect'
expect_line '^3:00:[0-9]{2} +2h [0-9]{2}m +live +0 +0$'
for lanes in 3 2 1; do expect_line "live \+ $lanes "; done
expect_line '^New orders, split +[0-9,]+ +0\.[0-9]s '
expect_line '^New orders, one lane +[0-9,]+ +3h '

"$PROGRAM" > again
cmp out again

# README.md's account of when the share decides: hardly at all with one worker, but it does with 8.
"$PROGRAM" --workers 1 --share 1 > out
low=$(backlog_at 4:00:00)
"$PROGRAM" --workers 1 --share 99 > out
high=$(backlog_at 4:00:00)
[ $((high * 100)) -gt $((low * 99)) ] && [ $((high * 100)) -lt $((low * 101)) ] ||
  { echo "with one worker, the share took the backlog from $low to $high"; exit 1; }

"$PROGRAM" --workers 8 --share 1 > out
low=$(backlog_at 4:00:00)
"$PROGRAM" --workers 8 --share 99 > out
high=$(backlog_at 4:00:00)
[ $((high * 3)) -lt $((low * 2)) ] ||
  { echo "with 8 workers, the share only took the backlog from $low to $high"; exit 1; }

# The most workers, on a bad network.
"$PROGRAM" --workers 100 --loss 10 --repeats 100 --late 10 --crashes 2000 \
  --rush-orders 40000 --calm-orders 10000 > out
expect_line '^50,000 orders: 200,000 events took effect'
expect_line '^Faults: 1,924 crashes'

# The longest orders, all logged at one instant.
"$PROGRAM" --rush 0s --gap 0s --split-at 0s --rush-orders 2000 --calm-orders 0 --events 100 > out
expect_line '^2,000 orders: 200,000 events took effect'

# The longest sale: an order whose events are spread over decades.
"$PROGRAM" --rush-orders 1 --calm-orders 1 --calm 8760h --gap 8760h --events 100 --every 8760h > out
expect_line '^2 orders: 200 events took effect'
expect_line '^350400:00:00 +0\.0s +live +0 +0$'

code=0
"$PROGRAM" --cut 999999999 2> out || code=$?
[ "$code" = 2 ]
expect_line "past the log's end"

# A sale of exactly 20,000,000 events gets as far as its cut, though repeats make its log longer.
code=0
"$PROGRAM" --rush-orders 150000 --calm-orders 50000 --events 100 --cut 999999999 2> out || code=$?
[ "$code" = 2 ]
expect_line "past the log's end"
