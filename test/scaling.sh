#!/bin/sh
# Runs the built program on sales that swamp the store, and checks that the time they take grows
# only in proportion to their size.
set -eu

# Prints the processor time, in hundredths of a second, of a sale with 10 orders each second.
time_for() (
  orders=$1
  shift
  "$PROGRAM" --rush-orders 0 --calm-orders "$orders" --calm "$((orders / 10))s" "$@" > out || exit 1
  times > used
  awk -F '[ms]' 'NR == 2 { printf "%d\n", ($1 * 60 + $2) * 100 }' used
)

# Eight times the sale should take 8 times as long, and would take 64 if that grew as the square.
expect_linear() {
  small=$(time_for 30000 "$@")
  large=$(time_for 240000 "$@")
  [ "$large" -le $((20 * small)) ] ||
    { echo "8 times the sale took the time from ${small}0 ms to ${large}0 ms, with $*"; exit 1; }
}

for cuts in "--max-lag 1s" "--max-lag 1m" "--split-at 10m"; do
  for share in 1 90; do
    expect_linear $cuts --share "$share" --capacity 5 --events 1 --crashes 0
  done
done

# These add parked events and dropped entries, a bad network, and many workers.
expect_linear --max-lag 1s --share 99 --capacity 10 --events 2 --gap 10s --crashes 0 --retention 1s
expect_linear --max-lag 2s --share 90 --capacity 5 --events 1 --crashes 2 --loss 10 --repeats 30
expect_linear --max-lag 1s --share 99 --capacity 8 --events 1 --crashes 0 --workers 20
