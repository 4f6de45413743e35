#!/bin/sh
# Runs the largest sale that is allowed. It takes about a minute and about 4 GB, so the gate leaves
# it out. After `stet build`, run it as `PROGRAM=tmp/main slow/largest.sh`.
set -eu

report=$("$PROGRAM" --rush-orders 10000000 --calm-orders 10000000 --events 1)
case "$report" in
  "20,000,000 orders: 20,000,000 events took effect"*) ;;
  *) echo "expected 20,000,000 events to take effect in:"; echo "$report"; exit 1 ;;
esac
