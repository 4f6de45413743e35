// Snapshots of the lanes as they shrink and rejoin, taken from outside the cluster.
import ./cluster { Cluster }
import ./events { Event }
import ./log { Backlog }
import ./sale { Arrival }
import ./simulation { live_lag }

// A run holds all of its timeline's rows in memory.
pub const max_rows = 1_000_000

pub type Interval = Duration where it >= 1s, "must be at least 1s"

pub data Snapshot {
  at: Duration,
  live_lag: Duration,       // How long the live lane's oldest unsettled entry has been in the log.
  backlog_count: Size = 0,  // Events that were skipped at any cut, and haven't taken effect.
  parked_count: Size = 0,   // Parked entries that their workers haven't yet reported done.
  open_lanes: Size = 0,
}

pub data Cut { at: Duration, backlog: Backlog }

pub data TooManyRows {}

pub type Timeline {
  pub readonly snapshots: List<Snapshot> = [],
  pub readonly cuts: List<Cut> = [],
  arrivals: [Arrival],
  interval: Interval,
  next_at: Duration = 0s,
  backlog_left: Set<Event> = Set(),
}
  claim @snapshots.size <= 1_000_000

pub fn Timeline.new(arrivals: [Arrival], interval: Interval) -> Timeline {
  Timeline { arrivals, interval }
}

pub fn Timeline.note_effect(edit self, event: Event) { _ = @backlog_left.swap_remove(event) }

fn Timeline.add_row(edit self, snapshot: Snapshot) {
  if @snapshots.size == max_rows { fail TooManyRows {} }
  @snapshots.push(snapshot)
}

fn Timeline.snapshot(self, cluster: Cluster, now: Duration) -> Snapshot {
  Snapshot {
    at: now,
    live_lag: live_lag(cluster, @arrivals, now),
    backlog_count: @backlog_left.size,
    parked_count: cluster.live.lanes.sum(lane => lane.waiting_count()),
    open_lanes: open_lane_count(cluster),
  }
}

fn open_lane_count(cluster: Cluster) -> Size {
  cluster.live.lanes.count(lane => not lane.is_closed)
}

// Takes a snapshot if another interval has passed or a lane has closed, and two if there was a cut.
// It has to be called after every step.
pub fn Timeline.observe(edit self, cluster: Cluster, now: Duration) {
  claim if fails { @snapshots.size == 1_000_000 }

  // The clock jumps over a lull, whose rows all show nothing waiting.
  while @next_at < now and cluster.is_caught_up() {
    @add_row(Snapshot { at: @next_at, live_lag: 0s })
    @next_at += @interval
  }

  were_open = @snapshots.last()?.open_lanes
  if cluster.live.backlogs.get(@cuts.size) is some(backlog) {
    // Show how things stood as the cut was made. It parks nothing, so that count is the same.
    @add_row(Snapshot {
      ..@snapshot(cluster, now),
      live_lag: now - @arrivals[backlog.start].at,
      open_lanes: were_open else 0,
    })

    @cuts.push(Cut { at: now, backlog })
    for event in cluster.log[backlog.start..backlog.cut] {
      if cluster.store.orders.status(event) is not :done { _ = @backlog_left.add(event) }
    }
  } else if now < @next_at and open_lane_count(cluster) == were_open {
    return
  }

  @add_row(@snapshot(cluster, now))
  @next_at = now.round_down(@interval) + @interval
}
