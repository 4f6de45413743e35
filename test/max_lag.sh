#!/bin/sh
# Runs the built program with --max-lag, where a run makes too many cuts to write out.
set -eu
. "$(dirname "$0")/helpers.sh"

fail() { echo "$1, in:"; head -n 40 out; tail -n 12 out; exit 1; }

cut_count() { sed -n 's/^The live lane made \([0-9,]*\) cuts,.*/\1/p' out | tr -d ,; }

# The default sale cuts several times, with lanes closed and with lanes open.
"$PROGRAM" --max-lag 5m > out
grep -q '^160,000 orders: 640,000 events took effect' out || fail "the sale didn't finish"
[ "$(cut_count)" -ge 3 ] || fail "expected several cuts"
[ "$(grep -cE ' 5m 00s +live +0 +0$' out)" -ge 2 ] || fail "no cut reopened the lanes"
grep -qE ' 5m 00s +live \+ 3 ' out || fail "no cut was made while lanes were open"
grep -qE '^New orders, split +[0-9,]+ +[0-4]\.[0-9]s ' out || fail "new orders waited 5s"
grep -qE '^All orders, split .*(s| 1h (0[0-9]|1[0-4])m)$' out || fail "somebody waited 1h 15m"

# The shortest limit cuts thousands of times, which takes about as long as any other run.
started=$(date +%s)
"$PROGRAM" --max-lag 1s > out
[ $(($(date +%s) - started)) -lt 30 ] || fail "--max-lag 1s took 30s or more"
grep -q '^160,000 orders: 640,000 events took effect' out || fail "the sale didn't finish"
[ "$(cut_count)" -ge 2000 ] || fail "expected thousands of cuts"

# On a very bad network, the lanes close and reopen, and the run finishes.
for seed in 1 2 3; do
  "$PROGRAM" --max-lag 2s --loss 20 --late 30 --repeats 30 --crashes 500 --seed "$seed" \
    --rush 1m --rush-orders 100 --calm 7h --calm-orders 100 > out
  grep -q '^200 orders: 800 events took effect' out || fail "the sale didn't finish"
  openings=$(awk '$1 ~ /:/ && $1 != "Faults:" && / live/ {
    is_open = / live \+ /; if (is_open && !was_open) count++; was_open = is_open
  } END { print count + 0 }' out)
  [ "$openings" -ge 2 ] || fail "the lanes didn't close and reopen"
done

# After the rush, 4 events arrive a second and the store can take 5. However often the log is cut,
# no event takes two turns, so the backlog shrinks.
"$PROGRAM" --max-lag 1s --capacity 5 --share 60 --events 1 --crashes 0 --rush-orders 36000 \
  --calm-orders 100000 > out
turns=$(sed -n 's/^Catch-up work got .* of the \([0-9,]*\) turns.*/\1/p' out | tr -d ,)
[ "$turns" -le 136000 ] || fail "136,000 events took $turns turns"

[ "$(backlog_at 4:00:00)" -lt "$(backlog_at 1:00:00)" ] || fail "the backlog didn't shrink"

# A busy store and the shortest limit leave a long queue of the live lane's requests.
timeout 90 "$PROGRAM" --max-lag 1s --capacity 10 --share 90 --events 1 --calm-orders 2000000 \
  --calm 48h > out || fail "a tenth of the largest sale failed, or took 90s"
grep -q '^2,080,000 orders: 2,080,000 events took effect' out || fail "the sale didn't finish"
