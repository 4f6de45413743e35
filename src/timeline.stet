// Snapshots of the lanes as they shrink and rejoin, taken from outside the cluster.
import ./cluster { Cluster }
import ./events { Event }
import ./sale { Arrival }
import ./simulation { live_lag }

// A run holds all of its timeline's rows in memory.
pub const max_rows = 1_000_000

pub type Interval = Duration where it >= 1s, "must be at least 1s"

pub data Snapshot {
  at: Duration,
  live_lag: Duration,       // How long the live lane's oldest unsettled entry has been in the log.
  backlog_count: Size = 0,  // Events that were skipped at the cut, and haven't taken effect.
  parked_count: Size = 0,   // Parked entries that their workers haven't yet reported done.
  open_lanes: Size = 0,
}

pub data TooManyRows {}

pub type Timeline {
  pub readonly snapshots: List<Snapshot> = [],
  arrivals: [Arrival],
  interval: Interval,
  next_at: Duration = 0s,
  backlog_left: Set<Event>? = none,  // None until the cut.
}
  claim @snapshots.size <= 1_000_000

pub fn Timeline.new(arrivals: [Arrival], interval: Interval) -> Timeline {
  Timeline { arrivals, interval }
}

pub fn Timeline.note_effect(edit self, event: Event) {
  if edit @backlog_left is some(left) { _ = left.swap_remove(event) }
}

fn Timeline.add_row(edit self, snapshot: Snapshot) {
  if @snapshots.size == max_rows { fail TooManyRows {} }
  @snapshots.push(snapshot)
}

// Takes a snapshot if another interval has passed, or a lane has opened or closed.
pub fn Timeline.observe(edit self, cluster: Cluster, now: Duration) {
  claim if fails { @snapshots.size == 1_000_000 }

  // The clock jumps over a lull, whose rows all show nothing waiting.
  while @next_at < now and cluster.is_caught_up() {
    @add_row(Snapshot { at: @next_at, live_lag: 0s })
    @next_at += @interval
  }

  if @backlog_left is none and cluster.live.backlogs.first() is some(backlog) {
    skipped = cluster.log[backlog.start..backlog.cut]
    @backlog_left = Set.of(skipped.filter(event => cluster.store.orders.status(event) is not :done))

    // Show how far behind the consumer was as it made the cut.
    @add_row(Snapshot { at: now, live_lag: now - @arrivals[backlog.start].at })
  }

  open_lanes = cluster.live.lanes.count(lane => not lane.is_closed)
  if now < @next_at and open_lanes == @snapshots.last()?.open_lanes { return }

  @add_row(Snapshot {
    at: now,
    live_lag: live_lag(cluster, @arrivals, now),
    backlog_count: @backlog_left?.size else 0,
    parked_count: cluster.live.lanes.sum(lane => lane.waiting_count()),
    open_lanes,
  })

  @next_at = now.round_down(@interval) + @interval
}
