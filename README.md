# Fresh Orders Past the Backlog

A marketplace processes its orders from a log of events, and each order's events have to take effect
in sequence. During a holiday sale the processor falls hours behind, so even a new buyer waits. One
way out is to skip ahead to the newest events, and leave the older ones to extra workers.

This command simulates that, on a network that loses, delays and repeats messages while machines
crash. It shows how long old and new orders wait, beside the same sale with no skipping.

## Running it

Build the program, and run the default sale, which takes about two seconds:

    stet build
    tmp/main --every 1h

It prints this report:

    160,000 orders: 640,000 events took effect, each once and in sequence.
    The live lane skipped from position 177,328 to the cut at 402,155, and left that to 3 catch-up workers.
    Catch-up work got 58,329 of the 116,659 turns that both sides wanted. Its share is 50%.

       Time  live lag  lanes     backlog #  parked +
    0:00:00      0.0s  live              0         0
    1:00:00   31m 51s  live              0         0
    2:00:00    1h 17m  live              0         0
    3:00:00    2h 05m  live              0         0
    3:00:00      0.0s  live + 3    220,349         0  ##############################
    4:00:00      2.7s  live + 3     79,008    17,095  ###########+++
    4:44:59      2.3s  live + 2          0       530  +
    4:45:06      0.9s  live + 1          0       295  +
    4:45:19      1.9s  live              0         0
    5:00:00      1.0s  live              0         0
    6:00:00      3.4s  live              0         0
    7:00:00      0.7s  live              0         0
    8:00:00      1.9s  live              0         0
    9:00:00      0.0s  live              0         0

    Delays                 events  median     99%   worst
    New orders, split     228,724    0.7s   14.3s   25.4s
    New orders, one lane  228,724  3h 38m  4h 05m  4h 07m
    Old orders, split     411,276  1h 57m  2h 24m  2h 24m
    Old orders, one lane  411,276  2h 33m  4h 16m  4h 16m

    Faults: 20 crashes, and 27,134 lost, 52,669 repeated and 26,806 late messages.

`--help` lists the options, and the same options always give the same report.

## Reading the report

**The opening lines** say how the work was split. The log holds each event as an *entry*, at a
numbered position. A *lane* is a stream of those entries with one *consumer* working through it, and
at first there's only the *live lane*. At `--split-at` it *cuts* the log, which means that it skips
to the end, or to the position `--cut`. What it skipped is the *backlog*, which is divided among
*catch-up lanes*, whose consumers are called *workers*. If the live lane then meets an event whose
order has unfinished events in a catch-up lane, it *parks* the event, by setting it aside for that
lane. When a catch-up lane has nothing left to do, it closes, and its worker retires.

Every lane sends requests to one order store, which makes one event take effect in each *turn*. When
both the live lane and the workers want turns, the workers get a fixed percentage, called their
*share*.

**The timeline** has a row at each `--every`, two at each cut, and one when a lane closes. The *live
lag* is the age of the oldest entry that the live lane has yet to deal with. Above, it passes two
hours before the cut at 3:00:00, and is a few seconds afterward. The bars draw the backlog as `#`
and the parked events as `+`.

**The delays** run from when an event reached the log until it took effect. An order is *old* if it
began before the cut, and otherwise it's *new*. Here the split takes new orders' median delay from
over three hours to under a second. The "one lane" rows come from a second run with no cut, and the
rest of the report describes the run with the split.

**The faults** come last. The log, the store and each consumer are separate machines, or *nodes*. A
crash is counted only if its node was up, so there may be fewer than `--crashes`.

## Three options to use with care

### `--share` guarantees less than it seems to

The share divides only the turns that both sides want, and a turn that one side misses isn't owed
back. So **a side gets its share of the store only if it can send that many events.** A consumer has
about 8 in hand, and manages about 20 a second with the default faults, or fewer on a worse network
or when one order's events come together. With `--workers 1 --capacity 20 --share 75`, the worker
gets about 60% of the store, though the report still shows 75%.

The live lane takes only the turns that it needs, so a low share may change nothing. A high one can
make new orders wait again: with `--workers 8 --share 90`, their median delay is over 11 minutes.

### `--max-lag` bounds the live lag, and not an order's delay

Without `--max-lag`, a run cuts at most once. With it, the live lane skips to the end of the log
whenever its lag reaches that limit, and the report lists the cuts. It can't cut while it's down,
and if that's why there was no cut, the report's second line says so. Orders count as old up to the
last cut, which may leave none as new, so compare runs by the added rows for all orders.

**Too short a limit does harm.** A skipped event waits behind all of its lane's earlier work, and
every cut costs every worker a few round trips. At a second or two, one lost message is enough to
set off a cut. These figures are for the default sale:

| `--max-lag` | Cuts | Median delay | Worst delay |
|-:|-:|-:|-:|
| 30m | 2 | 7m 56s | 1h 02m |
| 1m | 69 | 20.8s | 29m 38s |
| 1s | 16,976 | 1.3s | 59m 03s |

### `--retention` keeps what a consumer still needs

With `--retention`, the log drops each entry when it has been there that long, and the report adds
how much room the log needed. The run is otherwise the same. But **the log keeps an entry for as
long as a consumer still needs it,** where a real log that drops by age alone could lose the event.
The report then ends with a warning, as it does for `--retention 1h`:

    The log held at most 242,128 entries at once, of 652,835 in all.
    It kept 302,717 entries past --retention, up to an age of 2h 24m. Dropping on time could lose events.

## Limits

A run that has a wrong option, or is past a limit, is refused with one line and exits with 2.

- A sale has at most **20,000,000 events**, not counting repeats. That's `--rush-orders` plus
  `--calm-orders`, which are at most 10,000,000 each, times `--events`, which is at most 100.
- The timeline has at most **1,000,000 rows**. If it needs more, make `--every` or `--max-lag`
  longer.
- `--max-lag` and `--retention` are from 1s to 8760h. `--max-lag` can't be given with `--split-at`
  or `--cut`.

The largest sale takes one to three minutes and 2 to 6 GB, and `--retention` saves none of that
memory. The limits don't bound the time, since every retry is simulated. Even the default sale takes
about two minutes with `--loss 95`.

## What's proved

These hold for any log, any number of cuts and any order of steps, whatever crashes, and whichever
messages are lost, late or repeated. The first four are the rules in [SPEC.md](SPEC.md).

1. **Each order's events take effect once and in sequence.** Only logged events do, and no effect is
   taken back. Once the live lane is at the end of the log and the workers have retired, every
   logged event has taken effect.
2. **The live lane handles an event only when its predecessor is done.**
3. **Catch-up work keeps its share.** Over any stretch of the turns that both sides want, each gets
   its share to within one turn. A request in the nth place of its side's queue takes effect within
   100n/p turns, rounded up, where p is that side's percentage, unless the store crashes first.
4. **A lane closes only when nothing is parked for it,** and its backlogs are done. Its worker is
   retired only while it's closed.
5. An event is parked only for its order's lane. A worker starts on a backlog, or on what was parked
   after that cut, only when its lane's earlier work has taken effect.
6. Every turn that's wanted makes an event take effect, and answers all the requests queued for it.
7. No entry is dropped that a consumer has yet to read, or would read again after a crash. The log
   never sends an entry that it has dropped.
8. No message makes a node's indexes, arithmetic or contracts fail, unless a counter overflows.

More is proved of the sales that the command makes up, and of its runs:

- A new order is never parked, and a worker never submits an event before its predecessor is done.
- With `--max-lag`, a live lane that has been up for a tenth of a second never lags by more than the
  limit plus that tenth.
- No entry is dropped before it's as old as `--retention`, and none is without that option.
- A sale is refused for its events exactly when it has more than the limit. A timeline never holds
  more rows than its limit, and refuses one only when it's full.
- The simulation counts a crash each time that a running node goes down, and at no other time. That
  holds until its clock runs out, after 36,000 years.

### Where the proofs stop

- **They don't say that work gets done.** A request's wait is bounded only once it's queued, and in
  turns and not seconds. Its place counts any ahead of it that have already been answered.
- **They don't cover the report,** or that the options reach the simulation.
- **They assume that a node saves its state before it sends,** and never crashes in mid-step.
- **They assume that `take_step` returns,** as `stet prove` says. That function stands for one turn
  or request at the store, in the two claims that tie the cluster to the bound on a request's wait.
- **A cut needs no message.** The simulator sees the lag and the log's end directly, even while the
  log is down, and starts new workers at once. The bound on lag depends on that.
- **Nor does dropping an entry.** The log sees directly how far each consumer has got.

## What's only tested

- Every run finishes, and the lanes rejoin. An [adversary](src/adversary.tests) tries this on small
  clusters, with messages in any order and crashes at any step. The simulator's own calls are
  checked as it runs, and a wrong one would panic.
- New orders are quick, each side is served oldest first, and enough workers turn their share of
  turns into that share of the events.
- `--max-lag` cuts no sooner than it should, and until its second cut the run is the same as one
  with `--split-at`.
- `--retention` drops each entry as soon as it may, even while the log is idle or down, and changes
  nothing else.
- The report's delays, timeline, log size, warning and sentence about the lag agree with those of a
  slow, plain observer.
- Each option is used, the faults happen as often as was asked, and each refusal has its message.
- A run's time grows in proportion to its sale, and jumping the clock over a lull skews no delays.

## Working on it

The nodes are the [log](src/log.stet), the [store](src/store.stet), the [live lane](src/live.stet)
and the [workers](src/worker.stet), which talk by [messages](src/messages.stet).
[cluster.stet](src/cluster.stet) joins them, and [simulation.stet](src/simulation.stet) gives them a
clock and faults. The main theorems are in [guarantees.stet](src/guarantees.stet), and
[safety.stet](src/safety.stet) explains why they hold. [NOTES.md](NOTES.md) has the finer rules.

A change has to pass `stet prove --thorough` and `stet test --thorough --scripts`. Run
[slow/largest.sh](slow/largest.sh) by hand to try the largest sale.
