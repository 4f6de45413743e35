# Notes

## Open questions
None.

## Rules that must always hold
1. Each logged event takes effect once, and in its order's sequence, and no other event does. That's
   so whichever lanes carry it, however many cuts there are, whatever crashes, and whichever
   messages are lost, late or repeated.
2. The live lane handles an event only when its predecessor is done.
3. Every turn of the store makes an event take effect. Catch-up work that is waiting gets its
   guaranteed share of the turns, and the live lane gets the rest. Each side is served oldest first.
4. A lane closes only when all of its backlogs are done and nothing is parked for it. No message
   from before a cut, however late, closes a lane or retires a worker that has work.
5. An order is never parked unless a cut skipped one of its entries, so a new order never is.
6. Once the faults stop, every event takes effect and the lanes rejoin.
7. A sale or a timeline past its limit is refused with a plain message, and none within both limits
   is refused for its size.
8. The number of crashes reported is the number of times that a running node went down.
9. With `--max-lag`, a live lane that has been up for a tenth of a second never lags by more than
   the limit plus that tenth. The report says that the lag never reached the limit only if it was
   under it at every look, even those made while the live lane was down.
10. The log drops an entry only with `--retention`, and at the moment when it's that old and no
    consumer has yet to read it or would read it again after a crash. It never hands that entry out
    again. The report warns exactly when an entry was kept past that age.

## Other rules

### Cuts and lanes
- Positions count from 0, and include repeats and dropped entries. A cut skips every position from
  the live lane's oldest unsettled entry, even those that it had settled, and the report's entries
  are those positions. The entry at the cut is the live lane's first.
- Nothing is cut if the live lane has already settled everything before `--cut`. If it's down at
  `--split-at`, it cuts when it's back.
- With `--max-lag`, the lag is looked at each tenth of a second, whatever `--every` is. So a row
  that falls between two looks may show up to a tenth of a second more than was seen.
- An order's lane is its number modulo the number of workers, at every cut, and lanes don't take
  over each other's work.
- A cut reopens every closed lane, even one with nothing in that backlog, and starts a new worker
  for it. If the old one was down, the new one is down for the rest of that time.

### The store's turns
- There's one share for all cuts, counted over the whole run. Asking where an event stands takes no
  turn. A request that the live lane sent before a cut keeps its place in the live lane's queue, and
  a turn that answers both sides counts only for the side that the share picked.

### Messages and crashes
- A message takes 20 to 80 ms. One that's repeated is sent twice, and each copy may be lost or late.
  A consumer asks again after each second with no answer, even for a request that's queued.
- Crashes are spread over the events, and each comes just after one takes effect. The log, the store
  or a running consumer is down for 1 to 30 seconds, and comes back with what it had saved. So the
  store loses its queues, and a consumer the events that it had in hand. A crash of a node that's
  already down starts its downtime again.
- Events still reach the log while it's down. Messages to a node that's down vanish, and aren't
  counted as lost.
- Once everything has caught up, the clock jumps to 30 seconds before the next event. The polls that
  it skips add nothing to the fault counts, and the timeline keeps its rows.

### Retention
- An entry's consumer is its lane's worker if a cut skipped it, and otherwise the live lane, which
  saves its own copy of what it parks. Each entry, even a repeat, has its own age, and one that's
  kept doesn't hold up the dropping of later ones. A late request for a dropped entry is answered
  with a batch that stops short of it.
- The most entries held is counted as each one arrives, after dropping any that reach their age at
  that same moment. The warning counts the entries, with repeats, that were older than `--retention`
  when their consumers got past them, and gives the greatest of those ages. One that was exactly
  that old doesn't count, and a cut doesn't count as getting past an entry.

### The report
- An old order's events all count as old, even those that took effect before the cut, since those
  buyers waited that long. The run with one lane uses the same two groups. If `--max-lag` made no
  cut, all orders are new.
- A repeated event's delay runs from its first arrival. Percentiles are by nearest rank, and printed
  times are rounded down.
- The backlog counts each event once, however many cuts skipped it. A parked entry, even a repeat,
  counts until the live lane hears that it's done.

### Refusals
- They're checked in this order: `--max-lag` with `--split-at` or `--cut`, even at their defaults;
  too many events; a `--cut` past the log's end at `--split-at`; and too many rows.
- A timeline is refused when the run reaches the row that's one too many, and the message names
  `--max-lag` only if that was given. The run with one lane is never refused for how long it lasts.
