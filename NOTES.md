# Notes

## Open questions
None.

## Rules that must always hold
1. Each of an order's events takes effect once, and in sequence, whichever lanes carry it and
   however many cuts there are.
2. The live lane handles an event only when its predecessor is done.
3. Catch-up work that is waiting gets its guaranteed share, and the live lane gets the rest. On
   each side, requests take their turns oldest first.
4. A lane closes only when all of its backlogs are done and nothing is parked for it. No message
   from before a cut, however late, closes a lane or retires a worker that has work.
5. No event is lost, whatever crashes, and whichever messages are lost, late or repeated.
6. An order is never parked unless a cut skipped one of its entries, so a new order never is.
7. Once the faults stop, every event takes effect and the lanes rejoin.
8. Only logged events take effect.
9. A sale or a timeline past its limit is refused with a plain message, and none within both limits
   is refused for its size.
10. The number of crashes reported is the number of times that a running node went down.
11. With `--max-lag`, a live lane that has been up for a tenth of a second never lags by more than
    the limit plus that tenth.
12. No entry is dropped before it has been in the log for `--retention`, and none without it.
13. Once the log has dropped an entry, it never hands that entry to anyone.
14. No entry is dropped while a consumer has yet to read it, or would read it again after a crash.
15. Every turn of the store makes an event take effect.
16. The report warns exactly when the log kept an entry past `--retention`.
17. The report says that the lag never reached `--max-lag` only if it was under the limit whenever
    it was looked at.

## Other rules
- An order is old if its first event is before the cut, and all of its events then count as old,
  even those that took effect before the split, since those buyers waited that long. The run with
  one lane uses the same two groups. With `--max-lag` that's the last cut, and if there was none,
  all orders are new.
- An event's delay runs from when it first reached the log until it took effect. Percentiles are by
  nearest rank, and printed times are rounded down.
- Positions count from 0, and include repeats and dropped entries. The event at the cut is the live
  lane's first.
- Without `--max-lag`, a run has at most one cut. If the live lane is swamped again, new orders wait
  again.
- With `--max-lag`, the live lag is looked at each tenth of a second. If it's at least the limit and
  the live lane is up, the log is cut after its newest entry. Until its second cut, a run goes
  exactly as with `--split-at` at the first cut's time.
- The lag is looked at even while the live lane is down. If it was at the limit only then, there's
  no cut, and the report's second line says why. `--every` has no bearing on that line, so a row
  that falls between two looks may show up to a tenth of a second more than was seen.
- `--max-lag` is refused with `--split-at` or `--cut`, even at their defaults, and before the sale's
  size is looked at.
- A cut skips every position from the live lane's oldest unsettled entry, even those that it had
  settled. The report's entries are those positions, so they include repeats.
- A cut past the log's end at `--split-at` is refused. If the consumer has already settled
  everything before the cut, there's no split. If it's down then, it splits when it's back.
- An order's lane is its number modulo the number of workers, at every cut. Lanes don't take over
  each other's work. A lane takes up its own in the order it got it, and finishes each part before
  the next: a backlog, what was parked before the next cut, the next backlog, and so on.
- A cut reopens every closed lane, even one with nothing in that backlog, and starts a new worker
  for it. If the old one was down, the new one is down for the rest of that time.
- The share is of the store's turns that both sides want, so it applies to work that has reached the
  store. A turn that one side can't use goes to the other, and isn't owed back. Asking where an
  event stands takes no turn. There's one share for all cuts, counted over the whole run. A request
  that the live lane sent before a cut keeps its place in the live lane's queue.
- When an event takes effect, every request that's queued for it, on either side, leaves its queue
  and is answered at once. The turn counts only for the side that the share picked.
- A consumer has about 8 events in hand, and asks again after a second with no answer. That's why
  one consumer can't use the whole store.
- Consumers don't back off. They ask again every second, even for a request that's queued.
- A message takes 20 to 80 ms. One that's repeated is sent twice, and each copy may be lost or late.
- A node crashes only just after an event takes effect, so never while all are idle.
- Crashes are spread over the events that take effect. The log, the store or a running consumer is
  down for 1 to 30 seconds, and always comes back with what it had saved. A crash may hit a node
  that's already down, whose downtime then starts again. That one isn't counted, so the report may
  count fewer than `--crashes`. Events still reach the log while it's down. Messages to a node
  that's down vanish, and aren't counted as lost.
- Once everything has caught up, the clock jumps to 30 seconds before the next event. The polls that
  it skips aren't sent, so they add nothing to the fault counts. The timeline keeps its rows.
- With `--retention`, from 1s to 8760h, the log drops an entry at the moment that it's that old and
  its consumer's saved checkpoint is past it, even in a lull or while the log is down. Its consumer
  is its lane's worker if a cut skipped it, and otherwise the live lane, which saves its own copy of
  what it parks. An entry that's kept doesn't hold up the dropping of later ones.
- A repeat has its own age, and is kept for its consumer like any other entry.
- Dropping sends no message and takes no turn, so the log is simply shown the saved checkpoints. A
  late request for a dropped entry is still answered, with a batch that stops short of it.
- The most entries that the log held is counted as each one arrives, after dropping any that reach
  their age at that same moment.
- An entry was kept past `--retention` if it was older than that when its consumer got past it. One
  that was exactly that old wasn't. The warning counts them, with repeats, and gives the greatest of
  their ages at that moment. A cut doesn't count as getting past an entry.
- The timeline, the turns, the fault counts, the log's size and that warning describe the run with
  the split. The run with one lane keeps no rows, so it's never refused for how long it lasts.
- A timeline that's too long is refused when the run reaches the row that's one too many. The
  refusal names `--max-lag` only if that was given.
- The timeline has a row at each interval, two at each cut, and one when a lane closes. The live lag
  is the age of the live lane's oldest unsettled entry. The backlog counts each event once, however
  many cuts skipped it, until it takes effect. A parked entry, even a repeat, counts until the live
  lane hears that it's done.
- A sale has at most 10 million orders in each of its two parts, and 100 events in an order. One
  with too many events in all is refused before `--cut` is looked at.
