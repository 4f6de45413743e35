# Notes

## Open questions
- **What is catch-up work's share a share of?** The spec doesn't say. Here every lane needs the one
  order store, which applies a fixed number of events a second, and the share is of its turns.
- **Can the log be cut twice?** The spec describes one cut, so a run has at most one.

## Rules that must always hold
1. Each of an order's events takes effect once, and in sequence, whichever lanes carry it.
2. The live lane handles an event only when its predecessor is done.
3. Catch-up work that is waiting gets its guaranteed share, and the live lane gets the rest.
4. A lane closes only when its backlog is done and nothing is parked for it.
5. No event is lost, whatever crashes, and whichever messages are lost, late or repeated.
6. A new order is never parked behind the backlog.
7. Once the faults stop, every event takes effect and the lanes rejoin.
