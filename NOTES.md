# Notes

## Open questions
None.

## Rules that must always hold
1. Each of an order's events takes effect once, and in sequence, whichever lanes carry it.
2. The live lane handles an event only when its predecessor is done.
3. Catch-up work that is waiting gets its guaranteed share, and the live lane gets the rest. On
   each side, requests take their turns oldest first.
4. A lane closes only when its backlog is done and nothing is parked for it.
5. No event is lost, whatever crashes, and whichever messages are lost, late or repeated.
6. A new order is never parked behind the backlog.
7. Once the faults stop, every event takes effect and the lanes rejoin.
8. Only logged events take effect.
9. A sale or a timeline past its limit is refused with a plain message, and none within both limits
   is refused for its size.
10. The number of crashes reported is the number of times that a running node went down.

## Other rules
- An order is old if its first event is before the cut, and all of its events then count as old,
  even those that took effect before the split, since those buyers waited that long. The run with
  one lane uses the same two groups.
- An event's delay runs from when it first reached the log until it took effect. Percentiles are by
  nearest rank, and printed times are rounded down.
- Positions count from 0, and include repeats. The event at the cut is the live lane's first.
- A run has at most one cut. If the live lane is swamped again, new orders wait again.
- A cut past the log's end at `--split-at` is refused. If the consumer has already settled
  everything before the cut, there's no split. If it's down then, it splits when it's back.
- An order's lane is its number modulo the number of workers. Lanes don't take over each other's
  work, and a lane's parked events wait for the whole of its backlog.
- The share is of the store's turns that both sides want, so it applies to work that has reached the
  store. A turn that one side can't use goes to the other, and isn't owed back. Asking where an
  event stands takes no turn.
- A consumer has about 8 events in hand, and asks again after a second with no answer. That's why
  one consumer can't use the whole store.
- Consumers don't back off. They ask again every second, even for a request that's queued.
- A message takes 20 to 80 ms. One that's repeated is sent twice, and each copy may be lost or late.
- A node crashes only just after an event takes effect, so never while all are idle.
- Crashes are spread over the events that take effect. The log, the store or a running consumer is
  down for 1 to 30 seconds, and always comes back with what it had saved. A crash may hit a node
  that's already down, whose downtime then starts again. That one isn't counted, so the report may
  count fewer than `--crashes`. Events still reach the log while it's down. Messages to a node
  that's down vanish, and aren't counted as lost.
- Once everything has caught up, the clock jumps to 30 seconds before the next event. The polls that
  it skips aren't sent, so they add nothing to the fault counts. The timeline keeps its rows.
- The timeline, the turns and the fault counts describe the run with the split. The run with one
  lane keeps no rows, so it's never refused for how long it lasts.
- A timeline that's too long is refused when the run reaches the row that's one too many.
- The timeline has a row at each interval, two at the cut, and one when a lane closes. The live lag
  is the age of the live lane's oldest unsettled entry. The backlog counts each event once, until it
  takes effect. A parked entry, even a repeat, counts until the live lane hears that it's done.
- A sale has at most 10 million orders in each of its two parts, and 100 events in an order. One
  with too many events in all is refused before `--cut` is looked at.
