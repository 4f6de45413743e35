# Fresh Orders Past the Backlog

A holiday sale leaves an order processor hours behind. This command simulates the way out: the
consumer cuts the log, hands the backlog to catch-up workers and resumes at the newest events, on a
network that loses, delays and repeats messages while nodes crash. It reports the delays for old and
new orders, beside those of the same sale with no split.

## Running it

    stet build
    tmp/main --every 1h

    160,000 orders: 640,000 events took effect, each once and in sequence.
    The live lane skipped from position 177,328 to the cut at 402,155, and left that to 3 catch-up workers.
    Catch-up work got 58,329 of the 116,659 turns that both sides wanted. Its share is 50%.

       Time  live lag  lanes     backlog #  parked +
    0:00:00      0.0s  live              0         0
    1:00:00   31m 51s  live              0         0
    2:00:00    1h 17m  live              0         0
    3:00:00    2h 05m  live              0         0
    3:00:00      0.0s  live + 3    220,349         0  ##############################
    4:00:00      2.7s  live + 3     79,008    17,095  ###########+++
    4:44:59      2.3s  live + 2          0       530  +
    4:45:06      0.9s  live + 1          0       295  +
    4:45:19      1.9s  live              0         0
    5:00:00      1.0s  live              0         0
    6:00:00      3.4s  live              0         0
    7:00:00      0.7s  live              0         0
    8:00:00      1.9s  live              0         0
    9:00:00      0.0s  live              0         0

    Delays                 events  median     99%   worst
    New orders, split     228,724    0.7s   14.3s   25.4s
    New orders, one lane  228,724  3h 38m  4h 05m  4h 07m
    Old orders, split     411,276  1h 57m  2h 24m  2h 24m
    Old orders, one lane  411,276  2h 33m  4h 16m  4h 16m

    Faults: 20 crashes, and 27,134 lost, 52,669 repeated and 26,806 late messages.

`--help` lists the options, and the same options always give the same run. Some to try:

    tmp/main --share 90 --workers 8           # old orders gain, and new ones wait again
    tmp/main --cut 350000                     # leave some of the backlog to the live lane
    tmp/main --loss 5 --repeats 30 --crashes 500

The report counts a crash only if its node was up, so it may count fewer than `--crashes`.

The default sale takes under two seconds. Every retry is simulated, so `--loss 95` or
`--capacity 1 --workers 100` takes about two minutes. A wrong option exits with 2.

## Cutting whenever the live lane falls behind

With `--max-lag`, nobody has to guess when to cut. Each time that the live lag reaches the limit,
the live lane skips to the end of the log. That adds to the open lanes' work, and reopens the closed
ones. The limit is from 1s to 8760h, and can't be given with `--split-at` or `--cut`.

    tmp/main --max-lag 30m --every 1h

    160,000 orders: 640,000 events took effect, each once and in sequence.
    The live lane made 2 cuts, and left 219,930 entries to 3 catch-up workers.
    Catch-up work got 52,624 of the 105,249 turns that both sides wanted. Its share is 50%.

    Cut     time     from       to
      1  0:57:25   60,564  192,146
      2  1:37:21  234,700  323,048

       Time  live lag  lanes     backlog #  parked +
    0:00:00      0.0s  live              0         0
    0:57:25   30m 00s  live              0         0
    0:57:25      0.0s  live + 3    129,015         0  ###########################
    1:00:00    1m 57s  live + 3    122,646     2,323  ##########################+
    1:37:21   30m 00s  live + 3     32,821    25,952  #######++++++
    1:37:21      0.0s  live + 3    119,425    25,952  #########################++++++
    2:00:00    3m 39s  live + 3     86,575    23,548  ##################+++++
    2:53:24      0.8s  live + 2          0     1,111  +
    2:53:57      2.1s  live + 1          0       142  +
    2:54:02      0.6s  live              0         0
    3:00:00      1.0s  live              0         0
    4:00:00      1.0s  live              0         0
    5:00:00      0.2s  live              0         0
    6:00:00      2.2s  live              0         0
    7:00:00      0.8s  live              0         0
    8:00:00      0.9s  live              0         0
    9:00:00      0.0s  live              0         0

    Delays                 events   median     99%   worst
    New orders, split     291,464     0.7s  3m 32s  3m 48s
    New orders, one lane  291,464   3h 45m  4h 16m  4h 16m
    Old orders, split     348,536  45m 56s  1h 02m  1h 02m
    Old orders, one lane  348,536   2h 05m  4h 16m  4h 16m
    All orders, split     640,000   7m 56s  1h 02m  1h 02m
    All orders, one lane  640,000   3h 24m  4h 16m  4h 16m

    Faults: 20 crashes, and 27,909 lost, 54,146 repeated and 27,531 late messages.

An order is old if it began before the last cut, so those groups differ from run to run. Compare
runs by the rows for all orders.

A live lane that's down can't cut. If the lag reached the limit only then, the log isn't split, and
the report's second line says why.

**What a short limit costs.** For the default sale:

| `--max-lag` | Cuts | Entries skipped | All orders' median delay | Worst |
|-:|-:|-:|-:|-:|
| 30m | 2 | 219,930 | 7m 56s | 1h 02m |
| 5m | 13 | 229,453 | 2m 05s | 34m 26s |
| 1m | 69 | 237,478 | 20.8s | 29m 38s |
| 10s | 430 | 242,387 | 4.2s | 29m 49s |
| 1s | 16,976 | 451,564 | 1.3s | 59m 03s |

- The limit bounds the live lane's lag, and not an order's delay. A skipped event waits behind all
  of its lane's earlier work, and so do its order's later events.
- Every cut costs every worker a few round trips, even if it has nothing in that backlog. And at a
  second or two, one lost message is enough to set off a cut. So the workers get more to do and are
  slower at it, and at 1s the worst delay is twice what it is at 1m.
- The cuts may go on until the sale ends, which leaves no orders to count as new.
- Each cut adds two rows to the timeline, and one for each lane that closes afterward. So
  `--max-lag 1s --workers 100` is refused for its rows.

## Dropping old entries

With `--retention`, from 1s to 8760h, the log drops each entry when it has been there that long. The
report then adds how much room the log needed, counting repeats. The run is otherwise the same.

    tmp/main --retention 5h

    ...
    Faults: 20 crashes, and 27,134 lost, 52,669 repeated and 26,806 late messages.
    The log held at most 495,556 entries at once, of 652,835 in all.

**The log keeps an entry for longer if a consumer still needs it,** since dropping it could lose an
event. It goes as soon as that consumer's saved checkpoint is past it. So a shorter retention saves
room only down to what the consumers have yet to get through. If any entry was kept past its time,
the report ends with a warning:

    tmp/main --retention 1h

    ...
    The log held at most 242,128 entries at once, of 652,835 in all.
    It kept 302,717 entries past --retention, up to an age of 2h 24m. Dropping on time could lose events.

For the default sale:

| `--retention` | Most entries held | Kept past it | Most held with `--max-lag 5m` | Kept past it |
|-:|-:|-:|-:|-:|
| 5h | 495,556 | 0 | 495,556 | 0 |
| 1h | 242,128 | 302,717 | 242,128 | 0 |
| 10m | 233,046 | 373,142 | 82,297 | 172,788 |
| 1s | 233,046 | 557,679 | 72,955 | 549,129 |

It's the simulated log that shrinks. The command takes as much memory as ever.

## Limits

A run that's past a limit is refused with one line on standard error, and exits with 2.

- A sale has at most **20,000,000 events**: `--rush-orders` plus `--calm-orders`, times `--events`.
  Repeats don't count.
- The timeline has at most **1,000,000 rows**, counting those at each cut and where a lane closes.
  If a run needs more, make `--every` or `--max-lag` longer.

The largest sale takes one to three minutes and 2 to 6 GB, depending on its shape. These were
measured with the other options at their defaults:

| 20,000,000 events as | Time | Memory |
|-|-:|-:|
| 200,000 orders of 100 events | 70 s | 2.4 GB |
| 5,000,000 orders of 4 events | 75 s | 3.1 GB |
| 20,000,000 orders of 1 event | 60 s | 3.8 GB |
| The same, with `--repeats 100 --split-at 8h` | 165 s | 5.3 GB |
| The same, with `--max-lag 1s` instead | 70 s | 4.3 GB |

The limits don't bound the time: retries add to it, and an event that follows a lull takes about ten
times as long to simulate. The longest timeline takes under a second and 0.4 GB.

## When the share decides

The share divides the store's turns only while both sides have a request queued there. So it
decides who gets ahead only when the store is the bottleneck, and **a side gets its share of the
effects only if it can send that many.** Often it can't:

- A consumer has about 8 events in hand, so it manages about 30 a second on a perfect network, 20
  with the default faults, and 5 if a tenth of messages are lost and a tenth are late. It works on
  one event of an order at a time, so it's slower when they come together: a worker manages about 7
  a second with `--gap 0s --events 100`.
- Catch-up work needs enough workers to send well over its share of `--capacity`, since the turns
  that it misses while it waits for a message aren't owed back. With `--capacity 20 --share 75`, one
  worker gets about 60% of the store. The report counts only the turns that both sides wanted, so
  it still shows 75%.
- Once the live lane is at the head of the log, it needs only as many turns as events arrive. The
  workers get the rest, however low their share is.

After the default sale's rush, about 13 events arrive a second, and the store can take 50. One
worker leaves it with room to spare. More can fill it, but the share makes little difference until
it leaves the live lane less than those 13, at about 75%. Then new orders pay for the workers' gain.

| `--workers` | `--share` | Backlog at 4:00:00 | New orders' median delay |
|-:|-:|-:|-:|
| 1 | 1 | 151,486 | 0.6s |
| 1 | 99 | 150,767 | 0.8s |
| 8 | 1 | 70,187 | 0.6s |
| 8 | 50 | 69,046 | 0.6s |
| 8 | 90 | 56,713 | 11m 17s |
| 8 | 99 | 42,155 | 38m 24s |

## How it works

There are four kinds of node, which talk by [messages](src/messages.stet). Only cutting the log and
dropping its entries [need none](#where-the-proofs-stop).

- The [log](src/log.stet) hands out events in batches. With `--retention`, a
  [sweeper](src/sweeper.stet) has it drop old entries.
- The [order store](src/store.stet) applies one event in each turn, and only an order's next. When
  live and catch-up work both want a turn, the [share](src/share.stet) decides. After a cut, both
  may have [queued](src/request_queue.stet) the same event, and one turn answers them both.
- The [live lane](src/live.stet) asks the store whether an event's predecessor is done. If so it
  handles the event, and if not it parks it in its own saved list for that order's lane. So it
  never waits for a worker, even one that's down.
- Each [worker](src/worker.stet) finishes its orders' backlog, and then fetches what's parked for
  it, reporting how much it has done. The live lane closes the lane when a report covers
  everything. One node cuts, parks and closes, so those can't race.

Each cut starts a *round*: its backlog, and then what's parked until the next cut. A worker is given
the next round when it reports its own done, and a lane that reopens gets a new worker. Messages
about a round name it, so a late one can't be taken for another round's.

[cluster.stet](src/cluster.stet) joins the nodes, and [simulation.stet](src/simulation.stet) gives
them a clock and faults.

## What's proved

These hold for any log, any number of cuts and any order of steps, whatever crashes, and whichever
messages are lost, late or repeated. [safety.stet](src/safety.stet) has the main argument, and
[cutting.stet](src/cutting.stet) carries it across a cut. A *consumer* is the live lane or a worker,
and its *checkpoint* is its saved place in its work.

- An order's events take effect in sequence from 1, none twice, and no effect is taken back.
- Only events that were logged take effect ([provenance.stet](src/provenance.stet)).
- The live lane asks the store to apply an event only when its predecessor has taken effect.
- An event is parked only for its order's lane, and only while that lane is open.
- When a lane is closed, all of its backlogs and all that was parked for it have taken effect. Its
  worker is retired only while it's closed.
- A worker starts on a backlog, or on a round's parked events, only when all of its lane's earlier
  work has taken effect.
- No event is lost: once the live lane has reached the end of the log and the workers have retired,
  every logged event has taken effect. A simulation isn't over until that's so of the whole sale.
- No entry is dropped that a consumer has yet to read, or would read again after a crash
  ([dropping.stet](src/dropping.stet)). A dropped entry's event has taken effect, or is parked.
- An entry that was dropped stays so, and the log never puts it in another batch. A batch that was
  already on its way may still arrive.
- A turn of the store makes an event take effect, if any request is queued. Every request for that
  event leaves its queue in the same turn, with the answer that it's done, and the others stay. So
  no side ever wants a turn for an event that has taken effect.
- Over any stretch of the turns for which both the live lane and catch-up work have a request
  queued, each side gets its share to within one turn. That can be
  [less of the store](#when-the-share-decides) than it sounds.
- No request is passed over ([waiting.stet](src/waiting.stet)). The store queues any submitted event
  that's next in its order. One that's nth in its side's queue takes effect within 100n/p turns,
  rounded up, where p is that side's percentage, unless the store crashes first. Here n counts
  any places ahead of it whose requests have already been answered.
- A request joins its own side's queue. Only requests, turns and its own crashes change the store.
- When the store crashes, it loses its queues. When a consumer does, it forgets the events that it
  had in hand and goes back to its checkpoint.
- No message makes a node's indexes, arithmetic or contracts fail, unless a counter overflows. The
  nodes have no `panic` calls either, though no claim forbids adding one.

Two more hold if each order's events first reach the log in sequence. That's proved of every sale
that the command makes up.

- An order is never parked unless a cut skipped one of its entries, so a new order never is
  ([parking.stet](src/parking.stet)).
- A worker, too, submits an event only when its predecessor has taken effect
  ([readiness.stet](src/readiness.stet)).

And of the command itself:

- A sale is refused for its events exactly when it has more than 20,000,000, and no larger one is
  ever made up.
- A timeline never holds more than 1,000,000 rows, and refuses a row only when it has that many.
- With `--max-lag`, a live lane that has been up for a tenth of a second never lags by more than the
  limit plus that tenth, even across a lull ([lagging.stet](src/lagging.stet)). That's no bound on
  an order's delay. That it cuts no sooner than it should is only tested.
- After each step of a simulation, every entry that has been dropped is at least as old as its
  retention, and with no retention none is dropped. That entries are dropped at all is only tested.
- In each step of a simulation, the count of crashes grows by the number of running nodes that go
  down. That's so until the clock runs out, after 36,000 years.

### Where the proofs stop

- **They don't say that work gets done.** That a request reaches the store, that it's sent again
  after a crash, and that the store takes its turns are only tested. A request's wait is bounded in
  turns, and not in seconds.
- **They don't cover the report,** or that the options reach the simulation. Those are only tested.
- **They assume that a node saves its state before it sends,** and never crashes in mid-step.
- **A cut needs no message.** The simulator sees the live lag and the log's end directly, even while
  the log is down, and the bound on lag depends on that. It also starts the reopened lanes' workers
  at once, in place of their old ones.
- **Nor does dropping an entry.** The log sees the consumers' checkpoints directly, and keeps what
  they still need. A log that dropped by age alone could lose events.

## What's only tested

- **That a run finishes:** the lanes drain and rejoin, and the simulator doesn't panic. An
  [adversary](src/adversary.tests) tries this on small clusters, delivering messages in any order
  and crashing any node that has something to forget, through one cut or many.
- **That `--max-lag` cuts just when the lag is at the limit,** after the newest entry, and that
  until its second cut the run is the same as one with `--split-at`.
- **That `--retention` drops each entry as soon as it may,** even in a lull or while the log is
  down, and changes nothing else in a run. The entries that are held, and the most at once, are
  compared with a plain observer's.
- **That the report warns exactly when an entry was kept past `--retention`,** with their number and
  greatest age, and says that the lag never reached `--max-lag` exactly when no look found it there.
  Both are compared with a plain observer's.
- **That the store takes a turn only when a request is queued,** and that each side's are served
  oldest first.
- **That a run's time grows in proportion to its sale,** even on a swamped store with a short
  `--max-lag`. A [script](test/scaling.sh) times nine kinds of sale at two sizes.
- **That jumping the clock over a lull** keeps a long sale quick, and doesn't skew its delays.
- **That new orders are quick,** and not merely unparked, in the default sale and a small one.
- **That a share of turns is a share of effects,** given [enough workers](#when-the-share-decides).
  That's tried on stores of 10 and 50 events a second, with the default network faults and no
  crashes. On the slower store, so is that the workers get equal parts of it.
- **That the faults which are counted do happen.** Any kind of node may crash, and it then stays
  down and does nothing. Messages are lost, late and repeated at the rates asked for.
- **The report.** Its delays and timeline are compared with a plain observer's, and each figure is
  checked to be printed in its own place.
- **The refusals' words and exit code,** that a run at either limit prints its report, and that the
  run with one lane keeps no timeline. The largest sale is in [slow/](slow/largest.sh), which is run
  by hand.
- **That each option is used,** and that the made-up sale has the sizes and times asked for.

## What's checked at run time

The simulator's own calls are guarded, and a wrong one panics: cutting past the log's end or for a
different number of lanes than before, waking or crashing a worker that doesn't exist, or moving a
message that isn't in flight.
