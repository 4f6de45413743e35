# Reviews

## 2027-01-09, at 20385b3

One small bug, in the report's wording. No run lost an event, panicked or miscounted.

### What was tried
- 3,000 small sales with random options, most at their edges: times of 0s, 100 workers, shares of 1
  and 99, every message late or repeated, and more crashes than events. 186 were refused, for their
  cut or their rows. The others' counts, shares and timeline rows were checked. Each was run again
  with three retentions, which changed nothing but the last line.
- Wrong and odd option values, sales of no orders and of one, and a run past each limit.
- Most of README.md's figures for the default sale, which matched. That sale was also spread over
  years, sent all at once, and given a million crashes.
- Two sales of 20,000,000 events, with `--max-lag` and `--retention`, on a busy machine. With
  `--repeats 100` one took 188 s and 6.2 GB, and with `--workers 100` the other 281 s and 3.5 GB.
- Several hundred thousand seeds of a one-event sale whose live lane crashes near the lag limit.

### Bug
**1. The report can say that the lag never reached `--max-lag`, above a timeline in which it did.**

    tmp/main --seed 436203 --rush 0s --rush-orders 1 --calm-orders 0 --events 1 --loss 0 \
      --late 70 --repeats 100 --crashes 1 --max-lag 3s --every 1s

- **Right answer:** either a cut, or a second line that doesn't deny the lag. NOTES.md allows no cut
  while the live lane is down, but it counts that time as lag, and so does the timeline.
- **What it did:** it printed "The live lag never reached --max-lag, so the log wasn't split." The
  timeline below that climbs to a live lag of 19.0s, over six times the limit.
- Seeds 247311 and 379223 do the same. It's rare: 16 of the seeds tried, all with most messages
  late. The events and delays aren't affected.

### For the owner to decide
README.md or NOTES.md names each of these, so they aren't counted as bugs.

1. **`--retention` keeps entries past their time, and the report doesn't say so.** The ticket drops
   each at TIME. With `--retention 1s`, the default sale ends "The log held at most 233,046 entries
   at once", and some of those were over two hours old. An operator could take that as a sign that
   the retention is safe, when a real log that deletes by age would have lost those events. This is
   the open question in NOTES.md. Should the report warn of it?
2. **The report can show the full share when catch-up work got less of the store.** With
   `--workers 1 --capacity 20 --share 75`, it says 232,256 of 309,675 turns, which is 75%. From
   4:00:00 to 8:00:00 the backlog falls by 11.8 events a second, which is 59% of the store. Is a
   share of the turns that both sides want the guarantee that SPEC.md means?
3. **`--max-lag` bounds the live lane's lag, and not a buyer's wait.** With `--max-lag 1s` the
   default sale's worst delay is 59m 48s, and no order counts as new.
4. **An allowed run can take very long, and prints nothing meanwhile.** With `--loss 99`, a tenth of
   the default sale (`--rush-orders 8000 --calm-orders 8000 --every 8760h`) took 208 s.

This one wasn't named before, and is now in README.md:

5. **A cut needs no messages.** The simulator reads the lag and the log's end directly, even while
   the log is down, and replaces the reopened lanes' workers in the same instant. With `--loss 99
   --max-lag 1s`, a one-event sale is cut at 0:00:01, though one lane needs 50 minutes to get that
   event through. Real nodes couldn't keep the proved bound on lag on such a network. Should a cut
   be one of the rules that the nodes follow by messages?

## 2027-01-09, second review, at 0bacac9

One bug, in running time. No run lost an event or miscounted. The first review's bug is still open.

### What was tried
The first review leaned on tiny sales and on `--retention`. This one looked at `--split-at` and
`--cut`, and at long sales that are cut often while the store is the bottleneck.

- 2,000 random sales of up to 22,500 events, with the cut at the log's start, middle or end, at
  times between ticks. 853 of them split. Each had its groups, cut, share and rows checked, and its
  backlog's fall compared with `--capacity`. Each was run again with another `--every`, with other
  workers and share, and with four retentions. Only what should change did.
- About 50 sales with `--max-lag` from 1s to 1m, stores of 1 to 50 events a second, shares of 50 to
  99, and up to 5,080,000 events. Some were doubled in size to see how the time grows.
- README.md's table of workers and shares, its rates for a consumer, and its longest timeline, which
  all matched. More spellings of options, and a full or closed standard output, which exits with 101
  and a plain message.

### Bug
**1. With a short `--max-lag` and a busy store, the running time grows as the square of the sale.**

    tmp/main --max-lag 1s --capacity 10 --share 90 --events 1 --calm-orders 2000000 --calm 48h

- **Right answer:** the report, in seconds. This is 2,080,000 events, about a tenth of the limit,
  with the default faults. README.md gives 65 s for 20,000,000 events with `--max-lag 1s`. It warns
  that retries and lulls add time, but the same sale takes 13 s with `--max-lag 1m`. Nor is it the
  number of cuts: with `--crashes 2000` added, it makes about as many and takes 16 s.
- **What it did:** it took 280 s. With `--seed 2` it was stopped after 580 s, having printed nothing.
- On the default store, `--max-lag 1s --share 99 --workers 8 --events 1 --calm-orders 5000000
  --calm 24h` took 148 s, against 30 s with `--max-lag 1m`.
- To see the growth quickly, run this with N orders over N/10 seconds:

      tmp/main --max-lag 1s --capacity 5 --share 90 --events 1 --crashes 0 --rush-orders 0 \
        --calm-orders 100000 --calm 10000s

  100,000 orders took 3 s, 200,000 took 13 s, and 400,000 took 51 s. A million, over 28h, took
  331 s, against 7 s with `--max-lag 1m`.

### For the owner to decide
NOTES.md says that a request which the live lane sent before a cut still takes one of its turns. So
this isn't counted as a bug, but neither NOTES.md nor README.md says what it can cost.

1. **Frequent cuts can waste the live lane's whole share of the store, and the report doesn't say so.**

       tmp/main --max-lag 1s --capacity 5 --share 60 --events 1 --crashes 0 \
         --rush-orders 36000 --calm-orders 100000

   After the rush, 4 events arrive a second and the store can take 5, yet the backlog grows from
   23,502 to 44,996. In the four hours after the sale ends, it falls by only 3 a second. The report
   counts 218,707 turns for 136,000 events, so at least 82,707 applied nothing. The worst delay is
   4h 11m, against 1h 00m with one lane and 1h 40m with `--max-lag 1m`. In the run of 400,000 orders
   above, catch-up work got 399,993 turns and the live lane 44,444. Should a request whose event has
   already taken effect still use a turn?
