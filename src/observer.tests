// Works out from README.md and NOTES.md, slowly, what the lag is and which entries the log should
// hold. None of this may call what it checks, which is `live_lag`, the sweeper and `Cluster.drop`.
import ./cluster { Cluster }
import ./log { Position }
import ./sale { Arrival }
import ./window { Window }

// The age of the oldest entry that the live lane hasn't settled, if nothing changes until `time`.
pub fn plain_lag(window: Window, arrivals: [Arrival], time: Duration) -> Duration {
  var lag = 0s
  for position, arrival in arrivals {
    if position >= window.next or window.slots.any(slot => slot.entry.position == position) {
      lag = max(lag, time - arrival.at)
    }
  }

  lag
}

// Whether the entry's consumer has yet to read it, or would read it again after a crash.
pub fn would_be_read(cluster: Cluster, position: Position) -> Bool {
  for round, backlog in cluster.live.backlogs {
    if not (backlog.start <= position < backlog.cut) { continue }

    worker = cluster.workers[cluster.log[position].order % cluster.workers.size]
    return worker.round < round
      or (worker.round == round and match worker.stage {
        :joining => true
        :backlog(_) => would_read_again(worker.window, position)
        :parked | :retired => false
      })
  }

  would_read_again(cluster.live.window, position)
}

fn would_read_again(window: Window, position: Position) -> Bool {
  window.next <= position or window.slots.any(slot => slot.entry.position <= position)
}

// Returns which of these entries the log should hold at this time.
pub fn plain_held(
  cluster: Cluster,
  logged: [Arrival],
  retention: Duration,
  time: Duration,
) -> List<Position> {
  List
    .filled_by(logged.size, position => Position(position))
    .filter(position => time < logged[position].at + retention or would_be_read(cluster, position))
}
